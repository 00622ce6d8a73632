.tools { display: grid; grid-template-columns: repeat(4, 1fr); gap: 0.4rem }

button {
  position: relative;
  display: grid;
  justify-items: center;
  gap: 0.2rem;
  padding: 0.55rem 0 0.4rem;
  border: 1px solid var(--line);
  border-radius: 0.6rem;
  background: var(--glass);
  font-size: 0.85rem;
}

button:hover { border-color: var(--dim) }
button[aria-pressed="true"] { border-color: var(--glow); background: rgb(143 230 223 / 0.14); color: var(--glow) }
button :global(svg) { width: 1.25rem; height: 1.25rem }

kbd { all: unset; position: absolute; top: 0.2rem; right: 0.4rem; font-size: 0.68rem; color: var(--dim) }

/* There's room for two lines, so that choosing a tool moves nothing. */
.advice { min-height: 2.8em }
