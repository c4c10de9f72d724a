.practice {
  display: flex;
  flex-wrap: wrap;
  align-items: center;
  gap: 0.35rem 1rem;
  padding: 0.5rem 1.25rem;
  background: light-dark(#e2f3ee, #12261f);
  font-size: 0.875rem;
}
time { font-size: 1rem; font-weight: 700; font-variant-numeric: tabular-nums }
p { flex: 1 1 14rem; margin: 0 }
.row { --gap: 0.4rem }
button:not(.ghost) { background: var(--card); box-shadow: 0 0 0 1px var(--border) }

@media (max-width: 40rem) {
  .practice { gap: 0.35rem; padding-inline: 0.75rem }
  time { flex: 1 }
  p { display: none }
  .row { display: contents }
  .row button:last-child { flex: 1 0 100% }
}
