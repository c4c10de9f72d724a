.timeline { --title: 7.5rem; --outcome: 15rem; font-size: 0.875rem }

.axis {
  position: relative;
  height: 1.4rem;
  margin-inline: var(--title) var(--outcome);
  color: var(--muted-foreground);
  font-size: 0.75rem;
}
.axis span { position: absolute; translate: -50% }

.line {
  display: grid;
  grid-template-columns: var(--title) minmax(0, 1fr) var(--outcome);
  align-items: center;
  border-top: 1px solid var(--border);
}
.title { display: grid; padding-inline-end: 0.5rem; line-height: 1.2; overflow-wrap: anywhere }
.title small { color: var(--muted-foreground) }
.outcome { padding: 0.2rem 0 0.2rem 1rem; line-height: 1.25 }

.track {
  position: relative;
  align-self: stretch;
  min-height: 2.6rem;
  border-right: 1px solid var(--border);
  background: linear-gradient(to right, var(--border) 1px, transparent 1px) 0 / calc(100% / var(--steps));
}
.past {
  position: absolute;
  inset: 0 auto 0 0;
  border-right: 2px solid var(--foreground);
  background: var(--well);
  opacity: 0.75;
}

.bar {
  position: absolute;
  inset-block: 0.25rem;
  overflow: hidden;
  border: 1px solid var(--tint);
  border-radius: 0.3rem;
  background: color-mix(in oklab, var(--tint) 7%, var(--card));
}
.bar svg {
  position: absolute;
  inset: 0;
  width: 100%;
  height: 100%;
  fill: var(--tint);
  opacity: 0.3;
}
.bar span {
  position: absolute;
  inset: auto auto 0.05rem 0.3rem;
  font-size: 0.75rem;
  font-weight: 600;
  white-space: nowrap;
}
.bar-first { --tint: var(--working) }
.bar-relief { --tint: var(--caution) }
.bar-charging { --tint: var(--charging) }
.bar-gap {
  --tint: var(--bad);
  border-style: dashed;
  background: repeating-linear-gradient(135deg, color-mix(in oklab, var(--bad) 14%, var(--card)) 0 6px, var(--card) 6px 12px);
}

@media (max-width: 52rem) {
  .timeline { --title: 5.5rem; --outcome: 1rem }
  .axis span:nth-child(even) { display: none }
  .outcome { grid-column: 2 / 4; padding: 0 0 0.4rem; font-size: 0.8125rem }
}
