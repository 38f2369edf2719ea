.details {
  display: grid;
  gap: 0.7rem;
  padding: 1rem 1.1rem;
  border: 1px solid var(--border);
  border-radius: 0.75rem;
  background: var(--card);
}

.details + .details {
  margin-top: 0.5rem;
}

header {
  display: flex;
  align-items: center;
  gap: 0.8rem;
  font-size: 1.6rem;
}

h3 {
  font-size: 1.05rem;
}

small {
  display: block;
  color: var(--muted-foreground);
  font-size: 0.85rem;
}

ol {
  display: flex;
  flex-wrap: wrap;
  gap: 0.2rem 0;
  margin: 0;
  padding: 0;
  font-size: 0.875rem;
  list-style: none;
}

li {
  margin: 0;
}

li:not(:last-child)::after {
  content: "→" / "";
  margin-inline: 0.3rem;
  color: var(--muted-foreground);
}

.behind,
s {
  color: var(--muted-foreground);
}

b,
mark {
  padding: 0.1rem 0.4rem;
  border-radius: 1rem;
  background: var(--primary);
  color: var(--primary-foreground);
}

mark {
  background: var(--card-yellow);
  color: #261f08;
  font-weight: 700;
}
