.tip {
  display: flex;
  flex-wrap: wrap;
  align-items: center;
  gap: 0.5rem 0.7rem;
  padding: 0.7rem 1rem;
  border: 1px solid var(--primary-text);
  border-radius: 0.75rem;
  background: var(--selected);
}

p {
  flex: 1 1 13rem;
}

@media print {
  .tip {
    display: none;
  }
}
