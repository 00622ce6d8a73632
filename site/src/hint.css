/* It keeps one height, so that nothing moves under a finger when its words change. */
.hint {
  grid-area: hint;
  display: flex;
  align-items: center;
  justify-content: space-between;
  gap: 0.7rem;
  height: 3.25rem;
  padding-inline: 1rem;
}

p { margin: 0; font: italic 1rem/1.25 var(--font-heading); color: #ffe9c9; text-wrap: balance }
button { flex: none; border-radius: 2rem; padding-inline: 1.1rem; pointer-events: auto }

/* A wide window has room for it beside the squid's fins. */
@media (width >= 62rem) {
  .hint {
    position: fixed;
    z-index: 1;
    top: 1.9rem;
    right: 1.75rem;
    flex-direction: column;
    align-items: end;
    width: clamp(9rem, 50vw - 14.5rem - 15vh, 16rem);
    height: auto;
    padding: 0;
    text-align: end;
    pointer-events: none;
  }

  p { font-size: 1.15rem }
}
