ol {
  margin: -0.6rem 0 0;
  padding: 0;
  list-style: none;
}

.heads,
li {
  display: grid;
  grid-template-columns: 5.6rem minmax(0, 1fr) 4.4rem;
  align-items: center;
  column-gap: 0.5rem;
  margin: 0;
}

.heads {
  align-items: end;
  color: var(--muted-foreground);
  font-size: 0.78rem;
  line-height: 1.2;
}

.heads > :last-child,
.running {
  text-align: right;
}

.heads b {
  display: block;
  width: fit-content;
  margin-left: var(--cutoff);
  padding: 0.15rem 0.4rem;
  border-radius: 0.3rem;
  background: var(--card-yellow);
  color: #261f08;
  translate: -50% 0;
}

label {
  display: flex;
  align-items: center;
  gap: 0.5rem;
  font-size: 1.05rem;
  cursor: pointer;
}

li .track {
  position: relative;
  isolation: isolate;
  padding-block: 0.05rem 0.5rem;
}

/* The bars that end in this shaded part are the ones worth taking. */
li .track::before {
  content: "";
  position: absolute;
  z-index: -1;
  inset: 0 auto 0 0;
  width: var(--cutoff);
  background: color-mix(in srgb, var(--card-yellow) 15%, transparent);
}

/* The line crosses each bar, and stops short of the caption above it. */
.cutoff {
  position: absolute;
  z-index: -1;
  bottom: 0;
  left: var(--cutoff);
  width: 2px;
  height: 1.2rem;
  background: #d9a400;
}

small {
  display: block;
  padding-left: 0.3rem;
  color: var(--muted-foreground);
  font-size: 0.78rem;
}

.bar {
  display: flex;
  height: 0.55rem;
  margin-top: 0.2rem;
  overflow: hidden;
  border-radius: 0 0.3rem 0.3rem 0;
}

.riding {
  background: currentcolor;
}

.walking {
  background: repeating-linear-gradient(-60deg, currentcolor 0 2px, transparent 2px 5px);
}

.key {
  display: flex;
  gap: 1rem;
  color: var(--muted-foreground);
  font-size: 0.78rem;
}

.key i {
  display: inline-block;
  width: 1.5rem;
  height: 0.55rem;
  margin-right: 0.4rem;
}

.running {
  color: var(--success);
  font-weight: 600;
  font-variant-numeric: tabular-nums;
}

.slow .running {
  color: var(--destructive);
}

.habits {
  display: flex;
  flex-wrap: wrap;
  gap: 0.5rem;
}

.habits button {
  display: grid;
  flex: 1;
  align-content: space-between;
  gap: 0.1rem;
  height: auto;
  padding: 0.55rem 0.4rem;
  font-size: 0.85rem;
  white-space: normal;
}

.habits button[aria-pressed="true"] {
  border-color: var(--primary-text);
  background: var(--selected);
}

.habits strong {
  font-size: 1.15rem;
}

strong {
  white-space: nowrap;
}

.outcome {
  color: var(--muted-foreground);
}

/* With larger text on a phone, each bar goes under its number. */
@media (width < 20rem) {
  .heads,
  li {
    grid-template-columns: 1fr auto;
    grid-auto-flow: dense;
    row-gap: 0.2rem;
    margin-top: 0.5rem;
  }

  .track {
    grid-column: 1 / -1;
    margin-right: 0.8rem;
  }
}

/* High contrast leaves out backgrounds, unless they're in its own colors. */
@media (forced-colors: active) {
  .riding,
  .walking {
    forced-color-adjust: none;
    color: CanvasText;
  }

  .cutoff {
    background: Highlight;
  }

  .habits button[aria-pressed="true"] {
    border-color: Highlight;
    background: Highlight;
    color: HighlightText;
  }
}
