@import "stet/look";

@palette { color: #0b6b4b; gray: warm }

:root {
  --page: #f8f4e9;
  --sign-panel: #17150f;
  --sign-light: #ffbe2e;
  --font-sign: ui-monospace, "SF Mono", "Cascadia Mono", Menlo, "DejaVu Sans Mono", monospace;
  --font-size: 15px;
  --page-width: 90rem;
  --page-margin: clamp(1rem, 3vw, 2rem);
}

@media screen and (prefers-color-scheme: dark) {
  :root {
    --page: #161a18;
  }
}

html,
body {
  background: var(--page);
}

h1,
h2,
h3,
p {
  margin: 0;
}

/* One of the sections that follow the card. */
.part {
  display: grid;
  grid-template-columns: minmax(0, 1fr);
  gap: 0.8rem;
}

.part h2 {
  font-size: 1.35rem;
  line-height: 1.25;
}
