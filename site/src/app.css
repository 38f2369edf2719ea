.masthead {
  border-bottom: 4px solid var(--card-yellow);
  background: #0a4a36;
  color: #fffbea;
}

.masthead > div,
.planner {
  box-sizing: border-box;
  max-width: var(--page-width);
  margin-inline: auto;
  padding-inline: var(--page-margin);
}

.masthead > div {
  display: flex;
  flex-wrap: wrap;
  align-items: center;
  gap: 0.3rem 0.8rem;
  padding-block: 0.8rem;
}

.logo {
  display: grid;
  place-items: center;
  width: 2.3rem;
  height: 2.3rem;
  border-radius: 50%;
  background: var(--card-yellow);
  color: #0a4a36;
  font-size: 1.2rem;
}

h1 {
  margin-right: auto;
  font-size: 1.55rem;
  font-weight: 800;
}

.masthead p {
  color: #cfe8db;
}

.planner {
  display: grid;
  grid-template-columns: min(35rem, 48%) minmax(0, 1fr);
  align-items: start;
  gap: 2.5rem 2rem;
  padding-block: 1.4rem 3rem;
}

.answer {
  display: grid;
  grid-template-columns: minmax(0, 1fr);
  gap: 1.2rem;
}

.reasons {
  display: grid;
  grid-template-columns: minmax(0, 1fr);
  gap: 2.5rem;
}

.method p {
  color: var(--muted-foreground);
}

/* The map stays in view while the first column scrolls, so it must be no taller than the window. */
.map-column {
  position: sticky;
  top: 1rem;
  grid-area: 1 / 2 / span 2;
  max-width: calc((100dvh - 5rem) * 1.2);
}

@media (width < 62rem) {
  .map-column {
    position: static;
    grid-area: auto;
    max-width: none;
  }

  .planner {
    grid-template-columns: minmax(0, 1fr);
    max-width: 46rem;
  }
}

/* A printout is just the card. */
@media print {
  .masthead,
  .map-column,
  .reasons {
    display: none;
  }

  .planner {
    display: block;
    max-width: 35rem;
    padding-bottom: 0;
  }
}
