.scores {
  display: grid;
  grid-template-columns: auto minmax(3rem, 1fr) auto;
  gap: 0.35rem 0.7rem;
  padding: 0;
  list-style: none;
}

li {
  display: grid;
  grid-column: 1 / -1;
  grid-template-columns: subgrid;
  align-items: center;
  margin: 0;
}

li strong {
  font-variant-numeric: tabular-nums;
  text-align: right;
}

small {
  color: var(--muted-foreground);
  font-family: var(--font-sign);
}

.bars {
  display: flex;
  height: 0.8rem;
}

.wait {
  background: var(--card-yellow);
  color: #261f08;
}

.ride {
  background: #0f7a50;
  color: white;
}

.walk {
  background: #9fd3ee;
  color: #10293a;
}

.key span {
  padding: 0.05rem 0.35rem;
  border-radius: 0.25rem;
}

.key,
.long-run {
  color: var(--muted-foreground);
  font-size: 0.9rem;
}

.long-run strong {
  white-space: nowrap;
}

/* With larger text on a phone, each bar goes under its rider. */
@media (width < 20rem) {
  .scores {
    grid-template-columns: 1fr auto;
  }

  .rider {
    grid-column: 1 / -1;
  }
}

/* In high contrast, waiting is hollow, and riding and walking are as they are on the chart. */
@media (forced-colors: active) {
  .wait {
    --fill: Canvas;
  }

  .ride {
    --fill: CanvasText;
  }

  .walk {
    --fill: repeating-linear-gradient(-60deg, CanvasText 0 2px, Canvas 2px 5px);
  }

  .bars i,
  .key span::before {
    forced-color-adjust: none;
    background: var(--fill);
    box-shadow: inset 0 0 0 1px CanvasText;
  }

  .key span {
    white-space: nowrap;
  }

  .key span::before {
    content: "";
    display: inline-block;
    width: 1.2rem;
    height: 0.8em;
    margin-right: 0.3rem;
  }
}
