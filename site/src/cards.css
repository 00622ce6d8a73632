/* A card is as wide as the distance between two arms, which is `spacing` in stage.stet. */
.cards {
  position: absolute;
  bottom: 14px;
  left: 50%;
  display: grid;
  grid-template-columns: repeat(8, min(100cqw / 9.5, 100cqh / 6.5));
  margin: 0;
  padding: 0;
  list-style: none;
  translate: -50%;
}

li { position: relative; margin: 0; padding-inline: 4%; color: var(--dim) }
li.next { color: var(--ink) }
li.held { color: hsl(var(--hue) 95% 74%) }

.face {
  display: grid;
  grid-template: minmax(0, 1fr) auto / minmax(0, 1fr);
  width: 100%;
  height: 64px;
  padding: 4px;
  border: 1px solid transparent;
  border-radius: 10px;
  background: var(--glass);
  color: inherit;
  text-align: center;
}

.next .face { border: 1px dashed var(--dim) }
.held .face { border-color: hsl(var(--hue) 80% 60% / 0.55); background: hsl(var(--hue) 80% 50% / 0.12) }

svg { width: 100%; height: 100%; opacity: 0.5 }
.held svg { opacity: 1 }

polyline {
  fill: none;
  stroke: currentColor;
  stroke-width: 1.5;
  stroke-linejoin: round;
  vector-effect: non-scaling-stroke;
}

.owner { font-size: 12px; line-height: 16px; white-space: nowrap }
.held .owner { font-weight: 700 }
small { font-size: 10px; font-weight: 400; color: var(--dim) }

@container (width < 720px) or (height < 500px) {
  small { display: none }
  .face { padding-inline: 1px; border-radius: 7px }
}
