.part-name {
  color: inherit;
  font: inherit;
  text-align: start;
  text-decoration: none;
  white-space: inherit;
}
.part-name:hover { text-decoration: underline }

h2, p { margin: 0 }
.key { display: flex; flex-wrap: wrap; gap: 0.25rem 1rem; font-size: 0.8125rem }
.key i { display: inline-block; margin-inline-end: 0.35rem }

ul { margin: 0; padding: 0; list-style: none; font-size: 0.8125rem }
li {
  display: grid;
  grid-template-columns: minmax(0, 9rem) minmax(3rem, 1fr) 7rem;
  align-items: center;
  gap: 0.6rem;
  min-height: 1.6rem;
}
.number { text-align: end }

.line { position: relative; height: 1px; background: var(--border) }
.line i { position: absolute; top: 50%; translate: -50% -50% }
.line .between { height: 3px; translate: 0 -50%; background: var(--caution) }
.actual, .otherwise { width: 0.65rem; height: 0.65rem; border-radius: 50% }
.actual { background: var(--foreground) }
.otherwise { border: 2px solid var(--muted-foreground); background: var(--card) }
