@import "stet/look";

@palette { color: #0b6b4b; gray: warm }

:root {
  --page: #f8f4e9;
  --card-yellow: #ffd23f;
  --sign-panel: #17150f;
  --sign-light: #ffbe2e;
  --font-sign: ui-monospace, "SF Mono", "Cascadia Mono", Menlo, "DejaVu Sans Mono", monospace;
  --font-size: 0.9375rem;
  --page-width: 90rem;
  --page-margin: clamp(1rem, 3vw, 2rem);
}

@media screen and (prefers-color-scheme: dark) {
  :root {
    --page: #161a18;
  }
}

/* With larger text, a phone can be as little as 15rem wide. */
@media screen and (width < 20rem) {
  :root {
    --page-margin: 0.5rem;
  }
}

/* Any larger, and the longest cards wouldn't fit on one sheet. */
@media print {
  :root {
    font-size: min(1rem, 20px);
  }
}

html,
body {
  background: var(--page);
}

h1,
h2,
h3,
p {
  margin: 0;
}

/* One of the sections that follow the card. */
.part {
  display: grid;
  grid-template-columns: minmax(0, 1fr);
  gap: 0.8rem;
}

.part h2 {
  font-size: 1.35rem;
  line-height: 1.25;
}
