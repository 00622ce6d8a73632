.hint {
  position: absolute;
  top: 1.9rem;
  right: 1.75rem;
  display: grid;
  justify-items: end;
  gap: 0.7rem;
  width: min(16rem, 50cqw - 16cqh - 2rem);
  text-align: end;
  pointer-events: none;
}

p { margin: 0; font: italic 1.15rem/1.3 var(--font-heading); color: #ffe9c9; text-wrap: balance }
button { border-radius: 2rem; padding-inline: 1.1rem; pointer-events: auto }
