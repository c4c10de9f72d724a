.scroller { overflow-x: auto; margin-bottom: 0.5rem }
table { width: auto; border-collapse: separate; border-spacing: 3px; font-size: 0.8125rem }
tr, th, td { border: 0; background: none }
th { padding: 0.1rem 0.2rem; text-align: center; white-space: nowrap }
th[scope=row] {
  position: sticky;
  left: 0;
  padding-inline-end: 0.5rem;
  background: var(--card);
  text-align: start;
}

tbody td {
  width: 3.6rem;
  height: 1.9rem;
  padding: 0;
  border-radius: 0.3rem;
  box-shadow: inset 0 0 0 1px var(--well);
  text-align: center;
  vertical-align: middle;
  font-variant-numeric: tabular-nums;
}
td[class] { box-shadow: none }
td.shade-0 { background: light-dark(#dcefe6, #1c3a30); color: light-dark(#2c5a48, #a5d6c1) }
td.shade-1 { background: #fde9b0; color: #3d2c00 }
td.shade-2 { background: #fbc36b; color: #3d2200 }
td.shade-3 { background: #f28a55; color: #2e0d00; font-weight: 600 }
td.shade-4 { background: #c23424; color: white; font-weight: 600 }
