.map {
  --land: #efe7d2;
  --block: #e9e0c7;
  --street: #fffdf6;
  --greenery: #a3c88c;
  --sand: #fbeab0;
  --water: #a6d8e0;
  --water-ink: #2a6b78;
  --map-ink: #3d3a2e;
  --slow: #8b8370;
  margin: 0;
}

@media screen and (prefers-color-scheme: dark) {
  .map {
    --land: #232823;
    --block: #272d27;
    --street: #414940;
    --greenery: #2c4a31;
    --sand: #4a4630;
    --water: #14343e;
    --water-ink: #7db8c6;
    --map-ink: #e6e3d5;
    --slow: #b0aa98;
  }
}

.frame {
  container-type: inline-size;
  overflow: hidden;
  border: 1px solid var(--border);
  border-radius: 1rem;
}

.sheet {
  position: relative;
  width: 100cqw;
}

svg {
  display: block;
  width: 100%;
}

polyline,
line {
  fill: none;
  stroke-linecap: round;
  stroke-linejoin: round;
}

.flagged {
  stroke-width: 30;
  stroke-dasharray: 1;
  animation: draw linear;
}

@keyframes draw {
  from {
    stroke-dashoffset: 1;
  }
}

@media (prefers-reduced-motion) {
  .flagged {
    animation-name: none;
  }
}

.passed {
  stroke: var(--slow);
  stroke-width: 16;
  stroke-dasharray: 50 45;
}

.dimmed {
  opacity: 0.25;
}

.picked-behind {
  stroke: var(--foreground);
  stroke-width: 36;
  stroke-dasharray: 0 75;
}

.picked-edge {
  stroke: var(--sign-panel);
  stroke-width: 76;
}

.picked-ahead {
  stroke: var(--sign-light);
  stroke-width: 34;
}

.terminus rect {
  fill: var(--sign-panel);
}

.terminus text {
  fill: var(--sign-light);
  stroke: none;
  font-family: var(--font-sign);
  font-size: 120px;
}

.walking-range {
  fill: color-mix(in srgb, var(--card-yellow) 33.3%, transparent);
  stroke: #c99700;
  stroke-width: 12;
}

.walk {
  stroke: var(--map-ink);
  stroke-width: 22;
  stroke-dasharray: 0 42;
}

.stop,
.exit-stop,
.here {
  fill: var(--card);
}

.stop {
  stroke: var(--slow);
  stroke-width: 12;
}

.exit-stop,
.here {
  stroke: var(--map-ink);
}

.here-dot {
  fill: var(--primary-text);
}

text {
  fill: var(--foreground);
  stroke: var(--land);
  stroke-width: 34;
  stroke-linejoin: round;
  paint-order: stroke;
  font-weight: 700;
  text-anchor: middle;
}

.here-name {
  font-size: calc(var(--square-lettering-large) * 1px);
}

/* Her stop's name lies over the pins, which can be pressed through it. */
.exit-name {
  --meter: calc(100cqw / var(--map-width));
  position: absolute;
  z-index: 2;
  top: 0;
  left: 0;
  color: var(--foreground);
  font-size: calc(var(--stop-lettering-large) * var(--meter));
  font-weight: 700;
  line-height: 1.15;
  text-align: center;
  white-space: nowrap;
  text-shadow: 0.1em 0.1em 0.1em var(--land), -0.1em 0.1em 0.1em var(--land),
    0.1em -0.1em 0.1em var(--land), -0.1em -0.1em 0.1em var(--land),
    0 0 0.2em var(--land), 0 0 0.2em var(--land);
  transform: translate(-50%, -50%);
  translate: var(--on-large);
  pointer-events: none;
}

.stacked {
  width: min-content;
  white-space: normal;
}

/* MapSize in map_layout.stet allows for these widths, which a query can't take from a variable. */
@container (width < 39rem) {
  .here-name {
    font-size: calc(var(--square-lettering-medium) * 1px);
  }

  .exit-name {
    font-size: calc(var(--stop-lettering-medium) * var(--meter));
    translate: var(--on-medium);
  }
}

@container (width < 27rem) {
  .here-name {
    font-size: calc(var(--square-lettering-small) * 1px);
  }

  .exit-name {
    font-size: calc(var(--stop-lettering-small) * var(--meter));
    translate: var(--on-small);
  }

  /* In the map's corner, these would cover stops. */
  .frame :global(.zoomable-buttons) {
    position: static;
    justify-content: end;
    padding: 0.3rem 0.5rem;
  }
}

figcaption {
  display: flex;
  flex-wrap: wrap;
  gap: 0.2rem 1.1rem;
  margin-top: 0.6rem;
  color: var(--muted-foreground);
  font-size: 0.85rem;
}

figcaption i {
  display: inline-block;
  width: 1.5rem;
  margin-right: 0.4rem;
  vertical-align: middle;
}

/* The routes keep their colors in high contrast, so their mark does too. */
.key-flagged {
  forced-color-adjust: none;
  height: 9px;
  border-radius: 2px;
  background: linear-gradient(#e5383b 33%, #1d7fe0 0 67%, #12a150 0);
}

.key-passed {
  border-top: 2px dashed var(--slow);
}

.key-behind {
  border-top: 4px dotted var(--foreground);
}

figcaption .key-range {
  width: 0.9rem;
  height: 0.9rem;
  border: 1px solid #c99700;
  border-radius: 50%;
  background: color-mix(in srgb, var(--card-yellow) 33.3%, transparent);
}

.hint {
  margin-left: auto;
}
