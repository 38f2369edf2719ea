/* The height doesn't change after a wait, or a double click on "Wait again" would land outside. */
.practice {
  min-height: min(41rem, 100dvh - 3rem);
  width: min(36rem, 100vw - 1rem);
  max-width: none;
}

.practice[open] {
  display: grid;
  grid-template-columns: minmax(0, 1fr);
  align-content: space-between;
  gap: 0.8rem;
}

.practice > :global(*) {
  margin: 0;
}

header {
  display: flex;
  flex-wrap: nowrap;
  align-items: center;
  justify-content: space-between;
  gap: 0.5rem;
}

h2 {
  font-size: 1.2rem;
}

.arrival {
  font-size: 1.1rem;
  text-align: center;
}

.moves {
  display: flex;
  flex-wrap: wrap;
  gap: 0.6rem;
}

.moves button {
  flex: 1;
  min-height: 3rem;
  padding-inline: 0.25rem;
  font-size: 1.05rem;
}

.reminder {
  display: flex;
  flex-wrap: wrap;
  align-items: baseline;
  justify-content: center;
  gap: 0.3rem;
}

.link {
  justify-self: center;
}

.aside {
  padding-top: 0.8rem;
  border-top: 1px solid var(--border);
  color: var(--muted-foreground);
  font-size: 0.9rem;
  text-align: center;
}

/* With larger text, a phone has no room for wide margins. */
@media (width < 20rem) {
  .practice {
    padding: 1rem;
  }
}

/* The look would print an open dialog over the page, but a printout is just the card. */
@media print {
  .practice[open] {
    display: none;
  }
}
