
ul { margin: 0; padding: 0; list-style: none; font-size: 0.875rem }
li {
  display: grid;
  grid-template-columns: 6.5rem 1fr 3rem 6.25rem;
  align-items: center;
  gap: 0.6rem;
  min-height: 1.8rem;
}
.figure { text-align: end }

.track { height: 0.55rem; border-radius: 0.3rem; background: var(--well) }
.track span {
  display: block;
  height: 100%;
  border-radius: inherit;
  background: var(--muted-foreground);
}
.entry-blamed .track span { background: var(--bad) }
.entry-blamed .figure { font-weight: 600 }
.entry-unsure .track span {
  background: repeating-linear-gradient(135deg, var(--caution) 0 2px, transparent 2px 7px);
}
:is(.entry-sound, .entry-untested) .figure { color: var(--muted-foreground) }
.entry-sound :global(.badge) { background: none }
