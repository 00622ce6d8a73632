.octave { font-size: 0.8rem; color: var(--dim) }

.piano { display: flex; height: 6.75rem; isolation: isolate }

.piano button {
  display: flex;
  flex: 1;
  flex-direction: column;
  align-items: center;
  justify-content: end;
  gap: 0.1rem;
  min-width: 0;
  min-height: 0;
  padding: 0 0 0.35rem;
  border: 1px solid #04101b;
  border-radius: 0.2rem 0.2rem 0.5rem 0.5rem;
  background: linear-gradient(#7f98ab, #c4d5df);
  color: #0b1c2b;
  font-size: 0.7rem;
  touch-action: manipulation;
  user-select: none;
}

.piano button.sharp {
  z-index: 1;
  flex: 0 0 7%;
  height: 56%;
  margin-inline: -3.5%;
  background: linear-gradient(#081522, #1b3044);
  color: #b5c8d6;
}

.piano button:hover { filter: brightness(1.15) }

.piano button[aria-pressed="true"] {
  background: linear-gradient(hsl(var(--hue) 70% 45%), hsl(var(--hue) 95% 72%));
  box-shadow: 0 0.25rem 1.25rem hsl(var(--hue) 95% 60% / 0.45);
  color: #04101b;
}

kbd { all: unset; font-weight: 700 }

.chords, .moves { display: flex; flex-wrap: wrap; gap: 0.4rem }
:is(.chords, .moves) button { border: 1px solid var(--line); border-radius: 2rem; background: var(--glass) }
:is(.chords, .moves) button:enabled:hover { border-color: var(--dim) }
.chords > :last-child { margin-inline-start: auto }
