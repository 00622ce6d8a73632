/* A card is as wide as the distance between two arms, which is `spacing` in stage.stet. */
.cards {
  position: absolute;
  bottom: 14px;
  left: 50%;
  display: grid;
  grid-template-columns: repeat(8, min(100cqw / 9.5, 100cqh / 6.5));
  margin: 0;
  padding: 0;
  list-style: none;
  translate: -50%;
}

li { position: relative; margin: 0; padding-inline: 4%; color: var(--dim) }
li.next { color: var(--ink) }
li.held { color: hsl(var(--hue) 95% 74%) }

.face {
  display: grid;
  grid-template: minmax(0, 1fr) auto / minmax(0, 1fr);
  width: 100%;
  height: 64px;
  padding: 4px;
  border: 1px solid transparent;
  border-radius: 10px;
  background: var(--glass);
  color: inherit;
  text-align: center;
}

.face:hover { border-color: var(--line) }
.next .face { border: 1px dashed var(--dim) }
.held .face { border-color: hsl(var(--hue) 80% 60% / 0.55); background: hsl(var(--hue) 80% 50% / 0.12) }

.face svg { width: 100%; height: 100%; opacity: 0.5 }
.held .face svg { opacity: 1 }

polyline {
  fill: none;
  stroke: currentColor;
  stroke-width: 1.5;
  stroke-linejoin: round;
  vector-effect: non-scaling-stroke;
}

.owner { font-size: 12px; line-height: 16px; white-space: nowrap }
.held .owner { font-weight: 700 }

/* This goes when its note does, and the page would never hear a finger lift from it. */
small { font-size: 10px; font-weight: 400; color: var(--dim); pointer-events: none }

.cling {
  position: absolute;
  z-index: 1;
  top: -14px;
  right: -12px;
  display: grid;
  place-content: center;
  width: 24px;
  height: 24px;
  min-height: 0;
  padding: 0;
  border: 1px solid var(--line);
  border-radius: 50%;
  background: #07111c;
  color: #71889b;
  font-size: 12px;
}

.cling:hover { border-color: var(--dim); color: var(--ink) }
.cling.clinging { border-color: #ffe296; background: #ffe296; color: #2a1c00; box-shadow: 0 0 12px rgb(255 200 110 / 0.6) }

@container (width < 720px) or (height < 500px) {
  small { display: none }
  .cling { top: -17px; border-color: transparent; background: none }
  .face { padding-inline: 1px; border-radius: 7px }
}
