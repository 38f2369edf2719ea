.family {
  display: grid;
  text-align: center;
}

/* The lines' colors take the place of the sign's own stripe. */
.family > :global(.sign) {
  border-bottom-width: 0;
  border-bottom-right-radius: 0;
  border-bottom-left-radius: 0;
}

.letters {
  display: flex;
  flex-wrap: wrap;
  column-gap: 2px;
}

/* A color is a border, since a printer leaves out backgrounds. */
small {
  flex: auto;
  padding: 1px 0.35rem 0;
  border-top: 0.3rem solid;
  color: inherit;
  font-size: 0.78rem;
  line-height: 1.5;
  white-space: nowrap;
}

b {
  font-family: var(--font-sign);
  font-size: 1rem;
  line-height: 1;
}
