aside { font-size: 0.875rem }
h2 { margin: 0.75rem 0 0.4rem; font-size: 0.9375rem }
ol { margin: 0; padding: 0; list-style: none; outline: none }
p { margin: 0.5rem 0 0; font-size: 0.8125rem }

li {
  display: grid;
  grid-template-columns: 2.6rem 1fr auto;
  align-items: center;
  gap: 0.5rem;
  padding: 0.5rem 0;
  border-top: 1px solid var(--border);
  line-height: 1.3;
}
li span { overflow-wrap: anywhere }
time { color: var(--muted-foreground); font-variant-numeric: tabular-nums }
.due { font-weight: 600 }
.due time { color: var(--primary-text) }
