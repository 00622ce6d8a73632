@import "stet/look";

@palette { color: #6fd6d0; gray: cool }

:root {
  --font-heading: "Iowan Old Style", "Palatino Linotype", Palatino, Georgia, "Liberation Serif", serif;
  --ink: #dfeaf2;
  --dim: #93a9bb;
  --line: rgb(160 205 235 / 0.18);
  --glass: rgb(150 200 240 / 0.06);
  --glow: #8fe6df;
  background: #02060d;
}

body { background: none }

main {
  display: grid;
  grid-template: "title stage" auto "hint stage" auto "controls stage" 1fr / 25rem minmax(0, 1fr);
  min-height: 100dvh;
  color: var(--ink);
  background:
    radial-gradient(60% 70% at calc(50% + 12.5rem) 0, #0f3550, transparent),
    linear-gradient(#061624, #02060d);
}

main > header { grid-area: title; padding: 1.75rem 0.5rem 0 2rem }
h1 { margin: 0; font-size: 2.1rem; font-weight: 400; line-height: 1.1; letter-spacing: -0.01em; color: #ffd9d0 }
main > header p { margin: 0.6rem 0 0; color: var(--dim) }

.stage {
  grid-area: stage;
  position: sticky;
  top: 0;
  height: 100dvh;
  min-height: 20rem;
  container-type: size;
}

.stage canvas { display: block; width: 100%; height: 100%; touch-action: none; cursor: crosshair }
.stage canvas.tool-pinch { cursor: grab }
.stage canvas.tool-pinch:active { cursor: grabbing }

.controls {
  grid-area: controls;
  display: flex;
  flex-direction: column;
  gap: 1.1rem;
  padding: 1.1rem 0.5rem 1.25rem 2rem;
}

.controls section { display: grid; gap: 0.55rem }
.controls section > header { display: flex; align-items: center; gap: 0.2rem; min-height: 1.75rem }
.controls h2 { flex: 1; margin: 0; font-size: 1.15rem; font-weight: 400 }
.aside { margin: 0; font-size: 0.78rem; line-height: 1.4; color: var(--dim) }

/* A narrow window has the same parts, closer together. */
@media (width < 62rem) {
  main { grid-template-columns: min(22rem, 46vw) minmax(0, 1fr) }
  main > header { padding: 0.7rem 1rem 0 }
  main > header p { margin-top: 0.2rem; font-size: 0.8rem; line-height: 1.3 }
  h1 { font-size: 1.5rem }
  .controls { gap: 0.6rem; padding: 0 1rem 1.5rem }
}

/* An upright phone has the arms above the piano, with both in view. */
@media (width < 62rem) and (aspect-ratio < 5 / 4) {
  main {
    grid-template: "title" auto "hint" auto "stage" auto "controls" 1fr / minmax(0, 1fr);
    background: radial-gradient(90% 30rem at 50% 6rem, #0f3550, transparent), linear-gradient(#061624, #02060d);
  }

  .stage { position: relative; height: max(54svh, 100svh - 27rem) }
  .controls { width: min(100%, 40rem); margin-inline: auto }
}

/* A desktop's upright window has that layout too, but there only the controls scroll, so that the
   squid stays in view. */
@media (not (pointer: coarse)) and (32rem <= width < 62rem) and (aspect-ratio < 5 / 4) and (height >= 36rem) {
  main { height: 100dvh }
  .controls { overflow-y: auto }
}

@media (hover: none) {
  .keys-only { display: none !important }
}
