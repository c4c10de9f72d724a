.gauge {
  --level: var(--good);
  display: inline-flex;
  align-items: center;
  gap: 0.45rem;
  font-size: 0.8125rem;
  font-weight: 600;
}
.gauge.middling { --level: var(--caution) }
.gauge.low { --level: var(--bad) }

.cell {
  position: relative;
  flex: none;
  width: 2.1rem;
  height: 1rem;
  padding: 1.5px;
  border: 1.5px solid var(--muted-foreground);
  border-radius: 4px;
}
.cell::after {
  content: "";
  position: absolute;
  inset: 25% -4.5px 25% auto;
  width: 2px;
  border-radius: 0 2px 2px 0;
  background: var(--muted-foreground);
}
.cell span {
  display: block;
  height: 100%;
  border-radius: 1.5px;
  background: var(--level);
  transition: width 0.4s;
}

.fast-run { margin: 0 }
