.floor {
  grid-area: floor;
  width: 100%;
  overflow: visible;
}

.boards {
  fill: #5b3d35;
}

.joints {
  stroke: #3a2527;
  stroke-width: 2;
}

.thread {
  fill: none;
  stroke: #a9abd6;
  stroke-width: 3;
  stroke-linecap: round;
}

.thread.inverting {
  stroke-dasharray: 2 10;
  stroke-width: 5;
}

.thread.taut {
  stroke: var(--broom);
  stroke-width: 6;
}

.thread.broken {
  stroke: var(--clash);
  stroke-width: 8;
}

.spark {
  fill: var(--spark);
  stroke: var(--night);
  stroke-width: 5;
  stroke-linejoin: round;
  paint-order: stroke;
}

.rug rect {
  fill: #8f2f4b;
}

.rug .trim {
  fill: none;
  stroke: #d98a72;
  stroke-width: 2;
  stroke-dasharray: 8 5;
}

.rug .fringe {
  stroke: #e5c9a6;
  stroke-width: 3;
}

.rug text {
  fill: #f3c9a8;
  font-size: 28px;
  font-weight: 700;
  text-anchor: middle;
}

.ribbon {
  grid-area: ribbon;
  display: grid;
  grid-template: 1fr auto / 100%;
  color: color-mix(in srgb, var(--borrowed) 42%, var(--night));
}

.drop {
  width: 50%;
  background: currentColor;
}

.drop.from-second {
  margin-left: 50%;
}

.ribbon svg {
  width: 100%;
  height: calc(var(--ribbon) + 2px);
  margin: -1px 0;
  fill: currentColor;
}
