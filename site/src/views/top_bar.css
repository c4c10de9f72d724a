.top-bar {
  display: flex;
  flex-wrap: wrap;
  align-items: center;
  gap: 0 1.25rem;
  min-height: 3.25rem;
  padding-inline: 1.25rem;
  border-bottom: 1px solid var(--border);
}
h1 { display: flex; align-items: center; gap: 0.5rem; margin: 0; font-size: 1.125rem }
h1 :global(svg) { width: 1.5rem; height: 1.5rem; color: var(--primary-text) }

.top-bar :global([role=tablist]) { align-self: stretch; margin: 0; border: 0; box-shadow: none }
.top-bar :global([role=tab]) { padding-block: 0.7rem }
.segmented { margin-inline-start: auto; font-size: 0.875rem }
.steps { display: flex }

@media (max-width: 56rem) {
  .top-bar { column-gap: 0.5rem; padding: 0.5rem 0.75rem 0 }
  .top-bar :global([role=tablist]) { order: 1; width: 100% }
}
@media (max-width: 34rem) {
  h1 { flex: 1; margin-bottom: 0.25rem }
  .segmented { order: 1; display: flex; width: 100%; margin-bottom: 0.35rem }
  .segmented button { flex: 1 }
  .top-bar :global([role=tablist]) { order: 2; justify-content: space-between }
}
