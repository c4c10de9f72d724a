.question {
  display: flex;
  flex-direction: column;
  align-items: start;
  gap: 0.6rem;
  border-top: 3px solid var(--caution);
}
h3 { display: flex; align-items: center; gap: 0.5rem; margin: 0; font-size: 1.0625rem }
h3 :global(svg) { color: var(--caution) }
p { margin: 0 }
ol {
  flex: 1;
  display: grid;
  align-content: start;
  gap: 0.5rem;
  margin: 0;
  padding-inline-start: 1.25rem;
  font-size: 0.875rem;
}
li > span.muted { display: block }
