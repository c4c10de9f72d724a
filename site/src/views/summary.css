.summary { display: grid; gap: 0.35rem }

button {
  display: flex;
  align-items: center;
  justify-content: start;
  gap: 0.6rem;
  padding: 0.4rem 0.6rem;
  border: 1px solid var(--border);
  border-radius: 0.45rem;
  background: var(--card);
  font-size: 0.875rem;
  line-height: 1.3;
  text-align: start;
}
button:hover { border-color: var(--primary) }
button :global(svg) { flex: none; color: var(--primary-text) }
small { display: block; color: var(--muted-foreground); font-size: 0.8125rem }

.alarm { border-color: var(--bad) }
.alarm :global(svg), .alarm b { color: var(--bad) }
