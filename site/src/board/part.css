.part {
  display: grid;
  grid-template-columns: var(--side) minmax(0, 1fr) var(--total);
  align-items: center;
  color: var(--voice);
}

.dancer {
  --voice: var(--dancer);
  --hit-shape: 50%;
  grid-area: dancer;
}

.broom {
  --voice: var(--broom);
  --hit-shape: 18%;
  grid-area: broom;
}

.voice {
  justify-self: center;
  width: min(2rem, 75%);
  fill: currentColor;
}

/* There are no gaps between the buttons, so the floor's drawing lines up with them. */
.beats {
  display: grid;
  grid-template-columns: repeat(8, minmax(0, 1fr));
}

.beat {
  position: relative;
  display: grid;
  min-width: 0;
  min-height: 0;
  padding: 2px;
  aspect-ratio: 1 / 0.92;
  border-radius: 0;
  background: none;
  color: inherit;
  place-items: stretch;
  place-content: stretch;
  -webkit-touch-callout: none;
  user-select: none;
}

.beat:focus-visible {
  z-index: 1;
  outline: 2px solid var(--text);
  outline-offset: -1px;
}

.beat.borrowed {
  background: color-mix(in srgb, var(--borrowed) 42%, var(--night));
}

.beat::before {
  content: attr(data-beat);
  position: absolute;
  top: 4px;
  left: 7px;
  color: var(--soft-text);
  font-size: 0.6rem;
  line-height: 1.2;
  opacity: 0.7;
}

.tile {
  display: grid;
  place-items: center;
  border-radius: 7px;
  background: var(--tile);
  transition: background-color 120ms;
}

@media (hover: hover) {
  .beat:not(.printed, .settled):hover .tile {
    background: var(--line);
  }
}

.tile::after {
  content: "";
  width: 0;
}

[data-mark="yes"] .tile::after {
  width: 52%;
  aspect-ratio: 1;
  border-radius: var(--hit-shape);
  background: var(--voice);
  box-shadow: 0 0 14px color-mix(in srgb, var(--voice) 45%, transparent);
}

.beat[data-mark="no"] .tile,
.settled[data-mark="blank"] .tile {
  background: var(--panel);
}

[data-mark="no"] .tile::after,
.settled[data-mark="blank"] .tile::after {
  width: 26%;
  height: 3px;
  border-radius: 2px;
  background: var(--soft-text);
}

.printed,
.settled {
  cursor: default;
}

.printed::before {
  color: var(--night);
}

.printed .tile {
  background: var(--voice);
}

.printed .tile::after {
  background: var(--night);
  box-shadow: none;
}

.tied .tile {
  outline: 2px dotted var(--text);
  outline-offset: -2px;
}

.beat.playing .tile {
  filter: brightness(1.55);
  outline: 2px solid var(--text);
}

.playing .tile::after {
  scale: 1.3;
}

.beat.hinted .tile {
  outline: 3px solid var(--hint);
  outline-offset: -1px;
}

/* A mark that a hint only supposes is drawn as an outline. */
.supposed[data-mark="yes"] .tile::after {
  border: 2px dashed var(--voice);
  background: none;
  box-shadow: none;
}

.supposed[data-mark="no"] .tile::after {
  background: repeating-linear-gradient(90deg, var(--soft-text) 0 2px, transparent 0 5px);
}

.pencil .tile::after {
  border: 1px solid;
  background: repeating-linear-gradient(var(--strokes));
  box-shadow: none;
}

.pencil[data-mark="yes"] .tile::after {
  width: 60%;
}

.pencil[data-mark="no"] .tile::after {
  width: 50%;
  height: 7px;
  color: var(--soft-text);
}

.guess .tile {
  border: 2px solid var(--text);
}

.clashing .tile {
  box-shadow: inset 0 0 0 3px var(--clash);
}

.total {
  display: grid;
  margin: 0;
  justify-items: center;
  line-height: 1;
}

.total b {
  font-size: 1.5rem;
  font-weight: 700;
}

.total small {
  color: inherit;
  font-size: 0.62rem;
}

.total.reached {
  color: var(--soft-text);
}

.total.clashing {
  color: var(--clash);
}

.total.clashing b {
  text-decoration: underline wavy 1px;
}
