.setting { display: flex; align-items: center }
.setting > :first-child { flex: 0 0 min(6rem, 32%) }
.setting > input { flex: 1; width: 0; min-height: 0; height: 1.5rem }
button { flex: none; touch-action: manipulation }
.concert-a { flex: 0 0 3.2rem; font-variant-numeric: tabular-nums; text-align: end; white-space: nowrap }

.choices { display: grid; flex: 1; grid-template-columns: repeat(3, auto); gap: 0.25rem }
.roots { grid-template-columns: repeat(6, 1fr) }

label {
  position: relative;
  display: grid;
  grid-template-columns: auto;
  place-content: center;
  min-height: 1.75rem;
  border: 1px solid var(--line);
  border-radius: 0.5rem;
  background: var(--glass);
  font-size: 0.85rem;
  font-weight: 400;
}

label:hover { border-color: var(--dim) }
label:has(:checked) { border-color: var(--glow); background: rgb(143 230 223 / 0.14); color: var(--glow) }
label:has(:focus-visible) { outline: 2px solid var(--glow); outline-offset: 1px }

/* The radio button covers its label unseen, and takes its clicks and keys. */
label input { position: absolute; inset: 0; width: 100%; height: 100%; margin: 0; opacity: 0; cursor: pointer }

@media (pointer: coarse) {
  label { min-height: 2.25rem }
}

@media (forced-colors: active) {
  label:has(:checked) { border: 3px solid Highlight }
}
