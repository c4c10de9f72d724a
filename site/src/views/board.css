.board-screen {
  display: grid;
  grid-template-columns: 17rem minmax(0, 1fr);
  align-items: start;
  gap: 1.25rem;
}
.board { display: grid; grid-template-columns: repeat(4, minmax(0, 1fr)); gap: 0.75rem }

.sidebar { display: grid; gap: 1rem 2rem }
.shift-change { width: 100% }

.lane {
  display: flex;
  flex-direction: column;
  gap: 0.75rem;
  padding: 0.6rem;
  border-radius: var(--radius);
  background: var(--well);
}
section { display: flex; flex-direction: column }
section:last-child { flex: 1 }

.stack-charging { --tint: var(--charging) }
.stack-waiting { --tint: var(--muted-foreground) }
.stack-ready { --tint: var(--good) }
.stack-in_use { --tint: var(--working) }
.stack-suspect { --tint: var(--bad) }

h2 {
  display: flex;
  align-items: center;
  gap: 0.45rem;
  margin: 0.15rem 0.25rem 0.6rem;
  font-size: 0.9375rem;
}
h2 :global(svg) { color: var(--tint) }
.count {
  margin-inline-start: auto;
  color: var(--muted-foreground);
  font-size: 0.8125rem;
  font-weight: 500;
}
.hint { margin: 0.25rem; color: var(--muted-foreground); font-size: 0.8125rem }

section :global(ul) {
  flex: 1;
  min-height: 2.5rem;
  display: flex;
  flex-direction: column;
  gap: 0.4rem;
  margin: 0;
  padding: 0;
  list-style: none;
}
section :global(li) {
  gap: 0.1rem;
  padding: 0.45rem 0.5rem 0.45rem 0;
  border: 1px solid var(--border);
  border-inline-start: 3px solid var(--tint);
  border-radius: 0.45rem;
  background: light-dark(var(--card), #282e36);
}

@media (max-width: 76rem) {
  .board-screen { grid-template-columns: minmax(0, 1fr) }
  .sidebar { grid-template-columns: repeat(auto-fit, minmax(16rem, 1fr)); align-items: start }
}
@media (max-width: 58rem) { .board { grid-template-columns: repeat(2, minmax(0, 1fr)) } }
@media (max-width: 32rem) { .board { grid-template-columns: minmax(0, 1fr) } }
