.battery { position: relative; flex: 1; min-width: 0; font-size: 0.8125rem; line-height: 1.35 }

header {
  display: flex;
  flex-wrap: wrap;
  align-items: center;
  gap: 0.15rem 0.5rem;
  margin-bottom: 0.15rem;
  padding-inline-end: 1.6rem;
}
h3 { margin: 0; font-size: 0.9375rem; overflow-wrap: anywhere }
p { margin: 0; overflow-wrap: anywhere }

.move {
  position: absolute;
  inset-block-start: -0.3rem;
  inset-inline-end: -0.35rem;
  color: var(--muted-foreground);
}
.battery :global(.badge) {
  float: inline-end;
  margin-inline-end: -0.2rem;
  padding: 0 0.35rem;
  line-height: 1.4;
}
