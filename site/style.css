@import "stet/look";

@palette { color: #0e7c66; gray: cool }

:root {
  --radius: 0.6rem;
  --font-size: 15px;

  --good: light-dark(#1f9d63, #3fc98a);
  --caution: light-dark(#e09a0b, #f0b43c);
  --bad: light-dark(#d6402f, #f4776a);
  --charging: light-dark(#8b5cd6, #b394f0);
  --working: light-dark(#2b74c9, #6aa8f0);
  --well: light-dark(#eef1f4, #1e2329);
}

main { max-width: 96rem; margin-inline: auto; padding: 1rem 1.25rem 3rem }
main > [role=tabpanel] { margin: 0; padding: 0 }

.alert { margin: 0 }
.badge { padding-block: 0.05rem; font-size: 0.75rem }
.small-print { margin: 0; font-size: 0.8125rem }

/* Every screen but the board is a column of panels. */
.screen {
  display: grid;
  grid-template-columns: minmax(0, 1fr);
  gap: 1rem;
  max-width: 78rem;
  margin-inline: auto;
}
.side-by-side {
  display: grid;
  grid-template-columns: repeat(auto-fit, minmax(min(26rem, 100%), 1fr));
  gap: 1rem;
}
.panel {
  padding: 1rem 1.25rem;
  border: 1px solid var(--border);
  border-radius: var(--radius);
  background: var(--card);
}
.panel > header {
  display: flex;
  flex-wrap: wrap;
  align-items: baseline;
  justify-content: space-between;
  gap: 0.25rem 1rem;
  margin-bottom: 0.75rem;
}
.panel > header h2 { margin: 0; font-size: 1.0625rem }
.panel > header h2 small { color: var(--muted-foreground); font-size: 0.875rem; font-weight: 400 }
.panel > header p { margin: 0; font-size: 0.875rem }
.panel > header p:not(.danger) { color: var(--muted-foreground) }

.settings { max-width: none }
.settings > header { margin: 0 }
.welcome { width: 100%; max-width: 34rem; margin: 2rem auto }
.welcome :is(h2, p) { margin: 0 }

/* These fields share a row, and wrap on a phone. */
.fields {
  display: grid;
  grid-template-columns: repeat(auto-fill, minmax(8.5rem, 1fr));
  align-items: end;
  gap: 0.75rem;
}
.fields :is(input, select) { width: 100%; min-width: 0 }

/* The handover form is drawn by several files. */
dialog:is(.handover, .details, .backup) { width: min(34rem, 100vw - 1.5rem); max-width: none }
.handover .segmented { display: flex }
.handover .segmented button { flex: 1; padding-inline: 0.25rem; font-size: 0.875rem }
.handover .reading { grid-template-columns: minmax(7.5rem, 1fr) minmax(5rem, 1fr) minmax(0, 1fr) }
.handover legend { font-weight: 600 }
.handover .run-note { max-width: none; margin-top: -0.4rem; font-size: 0.8125rem }
.handover [aria-live]:empty { display: none }

/* So is the shift change's sheet. Its lists scroll, and its heading and buttons stay in view. */
dialog.shift-sheet { width: min(70rem, 100vw - 1.5rem); max-width: none }
.shift-sheet form {
  display: flex;
  flex-direction: column;
  max-width: none;
  max-height: calc(100dvh - 7rem);
}
.shift-sheet h2 { margin: 0; outline: none }
.shift-sheet h2 small { color: var(--muted-foreground); font-size: 0.9375rem; font-weight: 400 }
.shift-sheet p { max-width: none; margin: 0 }
.shift-sheet footer p { flex: 1; align-self: center }
.sheet-body {
  display: grid;
  grid: auto-flow max-content / minmax(0, 1fr);
  gap: 0.75rem;
  overflow-y: auto;
  /* A table's rows reach a little past its text on each side. */
  margin-inline: -1rem;
  padding-inline: 1rem;
}
.sheet-body h3 { margin: 0; font-size: 0.9375rem }
.sheet-body .outlook { display: grid; gap: 0.25rem }
.sheet-body .outlook .alert { --gap: 0.3rem; padding: 0.25rem 0.5rem }
.sheet-body th:last-child { width: 40% }
.sheet-body td { white-space: normal }
.sheet-body td p { font-size: 0.8125rem }
.sheet-body input[inputmode=numeric] { width: 3.75rem; min-width: 0 }
.sheet-body :is(.tick, .time-used) { display: flex; align-items: center; gap: 0.4rem }
.sheet-body .tick { white-space: nowrap }
.still-out { display: grid; flex: none; gap: 0.4rem; max-height: 25dvh; overflow-y: auto }
.still-out:focus { outline: none }
.still-out:empty { display: none }
.still-out .alert { justify-content: space-between; padding: 0.4rem 0.75rem }
.sheet-body tr:has(.at-fault, :user-invalid) {
  --row-background: color-mix(in srgb, var(--bad) 12%, var(--card));
}
.sheet-body tr:not(:has(:user-invalid)) .if-mistyped { display: none }

@media (max-width: 34rem) {
  main, .panel { padding-inline: 0.75rem }
}
