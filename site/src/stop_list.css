.stops {
  display: grid;
  grid-template-columns: repeat(auto-fill, minmax(9rem, 1fr));
  gap: 0.35rem;
}

.stops > span {
  grid-column: 1 / -1;
  font-size: 0.875rem;
  font-weight: 600;
}

button {
  display: grid;
  gap: 0;
  height: auto;
  padding: 0.35rem 0.3rem;
}

button[aria-pressed="true"] {
  background: var(--primary);
  color: var(--primary-foreground);
}

small {
  color: inherit;
  font-size: 0.78rem;
  font-weight: 400;
}

@media print {
  .stops {
    display: none;
  }
}
