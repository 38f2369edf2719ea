.tiles {
  display: grid;
  grid-template-columns: repeat(8, 1fr);
  gap: 0.35rem;
}

@media (width < 34rem) {
  .tiles {
    grid-template-columns: repeat(5, 1fr);
  }
}

@media (width < 20rem) {
  .tiles {
    grid-template-columns: repeat(4, 1fr);
  }
}

.tile {
  justify-content: center;
  padding: 0.5rem 0;
  font-family: var(--font-sign);
  font-weight: 700;
  text-align: center;
  cursor: pointer;
}

.tile:hover,
.tile[aria-pressed="true"] {
  box-shadow: 0 0 0 2px var(--page), 0 0 0 4px var(--primary-text);
}

[data-standing] {
  border: 1px solid var(--border);
  border-radius: 0.35rem;
  background: var(--card);
  color: var(--muted-foreground);
}

[data-standing="flagged"] {
  border-color: var(--sign-light);
  background: var(--sign-panel);
  color: var(--sign-light);
}

@media (prefers-color-scheme: dark) {
  [data-standing="flagged"] {
    background: var(--sign-light);
    color: var(--sign-panel);
  }
}

[data-standing="slow"] {
  border-color: var(--warning-mark);
  background: color-mix(in srgb, var(--card-yellow) 25%, transparent);
  color: var(--foreground);
}

[data-standing="resting"] {
  border: 1px dashed var(--input);
  background: none;
  text-decoration: line-through;
}

.legend {
  display: flex;
  flex-wrap: wrap;
  gap: 0.2rem 1rem;
  margin: 0;
  padding: 0;
  color: var(--muted-foreground);
  font-size: 0.85rem;
  list-style: none;
}

.legend li {
  display: flex;
  align-items: center;
  gap: 0.35rem;
  margin: 0;
}

.legend i {
  width: 0.9rem;
  height: 0.9rem;
  border-radius: 0.2rem;
}

/* In high contrast the kinds are filled, thick-edged, plain and dashed, whether picked or not. */
@media (forced-colors: active) {
  [data-standing] {
    forced-color-adjust: none;
    border-color: CanvasText;
    outline-color: Highlight;
    background: Canvas;
    color: CanvasText;
  }

  [data-standing="flagged"] {
    background: CanvasText;
    color: Canvas;
  }

  [data-standing="slow"] {
    border-width: 3px;
  }

  .tile:hover,
  .tile[aria-pressed="true"] {
    box-shadow: 0 0 0 2px Canvas, 0 0 0 4px Highlight;
  }
}
