.land {
  fill: var(--land);
}

.block {
  fill: var(--block);
}

.hill {
  fill: var(--greenery);
  fill-opacity: 0.4;
}

.park {
  fill: var(--greenery);
  fill-opacity: 0.6;
}

.water {
  fill: var(--water);
  stroke: var(--sand);
  stroke-width: 110;
  paint-order: stroke;
}

.wave {
  fill: none;
  stroke: var(--street);
  stroke-opacity: 0.4;
  stroke-width: 12;
  stroke-linecap: round;
}

.street {
  stroke: var(--street);
  stroke-width: 62;
  stroke-linecap: round;
}

.region {
  fill: var(--water-ink);
  font: italic 115px Georgia, serif;
  text-anchor: middle;
}

.highland {
  fill: var(--map-ink);
  opacity: 0.7;
}

.scale {
  fill: none;
  stroke: var(--map-ink);
  stroke-width: 12;
}

.scale-label {
  fill: var(--map-ink);
  font-size: 95px;
  text-anchor: middle;
}
