.sign {
  display: inline-block;
  padding: 0.15em 0.35em 0;
  border-radius: 0.2em;
  border-bottom: 0.2em solid transparent;
  background: var(--sign-panel);
  color: var(--sign-light);
  font-family: var(--font-sign);
  font-weight: 700;
  letter-spacing: 0.04em;
  line-height: 1.25;
  text-shadow: 0 0 0.45em #ff9d0080;
}

@media print {
  .sign {
    border: 2px solid black;
    background: none;
    color: black;
    text-shadow: none;
  }
}
