/* MapSize in map_layout.stet, and map_areas.stet, keep room for the sizes here. */
.pin {
  --size: clamp(22px, 3.7cqw, 34px);
  position: absolute;
  display: grid;
  place-items: center;
  width: var(--size);
  height: var(--size);
  min-width: 0;
  min-height: 0;
  padding: 0;
  border-radius: 50%;
  background: var(--card);
  color: var(--map-ink);
  font-size: calc(var(--size) * 0.52);
  box-shadow: 0 1px 3px #0006;
  translate: -50% -50%;
  cursor: pointer;
  transition: scale 120ms;
}

.pin:hover {
  scale: 1.15;
}

.pin[aria-pressed="true"] {
  z-index: 1;
  background: var(--card-yellow);
  color: #261f08;
  box-shadow: 0 0 0 2px #261f08, 0 2px 8px #0008;
  scale: 1.15;
}

.pin span {
  position: absolute;
  top: 104%;
  left: 50%;
  color: var(--map-ink);
  font-size: clamp(9px, 1.45cqw, 13px);
  font-weight: 600;
  line-height: 1.2;
  white-space: nowrap;
  text-shadow: 0 0 3px var(--land), 0 0 3px var(--land), 0 0 3px var(--land);
  translate: -50% 0;
}

.pin span.beside {
  top: 50%;
  left: 118%;
  white-space: normal;
  text-align: left;
  translate: 0 -50%;
}

/* A place's name gives way to the name of her stop. */
@container (27rem <= width < 39rem) {
  .hidden-on-medium {
    display: none;
  }
}

@container (width >= 39rem) {
  .hidden-on-large {
    display: none;
  }
}

/* A phone's map has room for names only once it's zoomed in. */
@container (width < 27rem) {
  .pin span {
    display: none;
  }

  .magnified span {
    display: block;
    font-size: 6px;
  }
}
