ul { display: grid; gap: 0.35rem; margin: 0; padding: 0; list-style: none }
li, form { display: flex; flex-flow: row nowrap; align-items: center; gap: 0.5rem }
:is(li, form) > :is(input, select) { flex: 1; width: 0; min-width: 0 }
li > input + select { flex: 1.5 }
form {
  max-width: none;
  margin-top: 0.75rem;
  padding-top: 0.75rem;
  border-top: 1px solid var(--border);
}

.batteries { grid-template-columns: repeat(auto-fill, minmax(12rem, 1fr)); column-gap: 1.75rem }
.batteries :is(button, span) {
  flex: none;
  width: 5rem;
  overflow: hidden;
  text-align: center;
  text-overflow: ellipsis;
  white-space: nowrap;
}
.retired input { color: var(--muted-foreground); text-decoration: line-through }
.side-by-side { align-items: start }
