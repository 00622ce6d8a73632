/* There's always room for eight rows. If the page grew shorter as notes were let go, it would
   scroll, and the piano would move. */
.held-list {
  --row: 2.1rem;
  --button: 1.5rem;
  flex: none;
  height: calc(2rem + 8 * var(--row));
  overflow-anchor: none;
}

.held-list :global(.data-table) { position: relative; margin: 0; padding: 0; overflow: visible; background: none }
.held-list :global(table) { width: 100%; min-width: 0; table-layout: fixed; background: none }
.held-list :global(:is(thead, tr)) { --row-background: transparent; background: none }

.held-list :global(:is(th, td)) {
  position: static;
  height: var(--row);
  padding: 0;
  border-color: var(--line);
  background: none;
  font-size: 0.85rem;
  text-align: start;
}

.held-list :global(th) { height: 1.75rem; font-size: 0.78rem; color: var(--dim) }
.held-list :global(:is([aria-label="Note"], [data-label="Note"])) { width: 2.3rem }
.held-list :global(:is([aria-label="Ratio"], [data-label="Ratio"])) { width: 2.7rem }
.held-list :global(:is([aria-label="Hz"], [data-label="Hz"])) { width: 3.2rem }
.held-list :global(:is([aria-label="Let go"], .table-actions)) { width: calc(var(--button) + 0.3rem) }
.held-list :global(:is([aria-label="Hz"], [data-label="Hz"], .table-actions)) { text-align: end }

.held-list :global(.table-message) { padding: 1rem 0; background: none }
.held-list :global(.table-message strong) { font-size: 0.78rem; font-weight: 400; color: var(--dim) }
.held-list :global(.table-icon) { display: none }

.name { color: hsl(var(--hue) 95% 74%) }
.nudge { display: flex; align-items: center }
.cents { flex: 0 0 2.3rem; color: var(--dim); text-align: center }
.nudged { color: var(--glow) }
input { flex: 1; width: 0; min-height: 0; height: 1.5rem; margin: 0 }

button {
  flex: none;
  width: var(--button);
  min-width: 0;
  height: var(--button);
  min-height: 0;
  margin: 0;
  padding: 0;
  vertical-align: middle;
  touch-action: manipulation;
}

/* A finger needs larger buttons, so there and in a narrow window the nudge has a line of its own. */
@media (pointer: coarse) or (width < 62rem) {
  .held-list { --row: 4.25rem; --button: 2rem }
  .held-list :global(tr) { display: flex; flex-wrap: wrap; align-items: center; border-bottom: 1px solid var(--line) }
  .held-list :global(tbody tr) { height: var(--row) }
  .held-list :global(:is(th, td)) { height: auto; border: none; box-shadow: none }
  .held-list :global(:is([aria-label="Hz"], [data-label="Hz"])) { margin-inline-start: auto }
  .held-list :global([data-label="Nudge"]) { flex-basis: 100%; order: 1 }
  .held-list :global([aria-label="Nudge"]) { flex: 1; text-align: center }

  /* This keeps its buttons clear of the ones that let notes go. */
  .nudge { padding-inline-end: 2.3rem }
}
