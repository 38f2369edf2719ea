/* The card is yellow paper with dark ink, in a dark room too. */
.her-card {
  --ink: #261f08;
  --soft-ink: #5c4b10;
  --inset: 1.4rem;
  display: grid;
  gap: 1rem;
  padding: 1.25rem var(--inset);
  border-radius: 1rem;
  background: linear-gradient(160deg, #ffe37a, var(--card-yellow));
  color: var(--ink);
  box-shadow: 0 10px 24px -14px #4a380099;
}

h2 {
  font-size: 1.45rem;
  line-height: 1.2;
}

header p {
  margin-top: 0.2rem;
  color: var(--soft-ink);
}

ul {
  display: flex;
  flex-wrap: wrap;
  gap: 0.5rem 0.6rem;
  margin: 0.45rem 0 0;
  padding: 0;
  list-style: none;
}

li {
  margin: 0;
  display: grid;
  justify-items: center;
  font-size: 1.8rem;
}

.crowded li {
  font-size: 1.2rem;
}

small {
  color: var(--soft-ink);
  font-size: 0.78rem;
}

.exit p,
.heading p,
.her-stop,
.caution {
  display: flex;
  align-items: center;
  gap: 0.45rem;
}

.lookalikes {
  color: var(--soft-ink);
  line-height: 1.9;
}

.lookalikes span {
  padding: 0.1rem 0.35rem;
  border: 1px solid #a3261b80;
  border-radius: 0.3rem;
  color: #8f1d13;
  font-family: var(--font-sign);
  font-weight: 700;
}

.figures {
  position: relative;
  display: grid;
  grid-template-columns: repeat(4, auto);
  justify-content: space-between;
  gap: 0.5rem;
  margin: 0 calc(-1 * var(--inset));
  padding: 1rem var(--inset) 0;
  border-top: 2px dashed #261f0840;
}

/* These are the notches at each end of the perforation. */
.figures::before,
.figures::after {
  content: "";
  position: absolute;
  top: -10px;
  left: -9px;
  width: 18px;
  height: 18px;
  border-radius: 50%;
  background: var(--page);
}

.figures::after {
  right: -9px;
  left: auto;
}

dt {
  color: var(--soft-ink);
  font-size: 0.8rem;
  font-weight: 400;
}

dd {
  margin: 0;
  font-size: 1.25rem;
  font-variant-numeric: tabular-nums;
}

.total dd {
  font-weight: 800;
}

/* A phone has no room for four figures in a row. */
@media screen and (width < 28rem) {
  .figures {
    grid-template-columns: 1fr 1fr;
  }
}

@media screen and (width < 20rem) {
  .her-card {
    --inset: 0.7rem;
  }
}

@media print {
  .her-card {
    border: 2px solid var(--ink);
    background: none;
    box-shadow: none;
  }

  .figures::before,
  .figures::after {
    content: none;
  }
}
