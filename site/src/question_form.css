.question {
  display: grid;
  grid-template-columns: repeat(auto-fit, minmax(min(100%, 13.5rem), 1fr));
  gap: 0.9rem 1.25rem;
}

label,
.choices > span {
  font-size: 0.875rem;
  font-weight: 600;
}

/* With larger text, a place's name may need two lines. */
select {
  height: auto;
  white-space: normal;
  font-weight: 600;
  background-color: var(--card);
}

.walk {
  display: grid;
  grid-template-columns: 1fr auto;
  align-items: baseline;
}

.walk output {
  font-weight: 700;
  font-variant-numeric: tabular-nums;
  color: var(--primary-text);
}

.walk input {
  grid-column: 1 / -1;
  width: 100%;
}

.choices {
  display: grid;
  gap: 0.35rem;
}

.segmented {
  display: flex;
  flex-wrap: wrap;
  width: 100%;
  height: auto;
}

.segmented button {
  flex: 1;
  padding-inline: 0.1rem;
}

.segmented button[aria-pressed="true"] {
  background: var(--primary);
  color: var(--primary-foreground);
}

@media print {
  .question,
  .trip {
    display: none;
  }
}
