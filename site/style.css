@import "stet/look";

@palette { color: #6b2f5b; gray: warm }

/* The versions are indigo and ochre. Red and green would say that one of them is wrong. */
:root {
  --a-ink: #1f4a99;
  --a-tint: #dde8fb;
  --b-ink: #7d4a00;
  --b-tint: #fbe7bf;
  --tile: #f1ece3;
  --paper: #faf6ef;
  --font-story: "Charis SIL", Charter, Georgia, "DejaVu Serif", serif;
  --font-heading: var(--font-story);
  --font-size: 1rem;
}

@media screen and (prefers-color-scheme: dark) {
  :root {
    --a-ink: #a9c6ff;
    --a-tint: #1f3258;
    --b-ink: #f6c979;
    --b-tint: #4a3510;
    --tile: #2e2926;
    --paper: #191614;
  }
}

@media screen {
  html, body { background: var(--paper) }
}

.side-a { --ink: var(--a-ink); --tint: var(--a-tint) }
.side-b { --ink: var(--b-ink); --tint: var(--b-tint) }

h2, [lang="qu"] { font-family: var(--font-story) }

.card { background: var(--card) }
.lead { max-width: 46rem; color: var(--muted-foreground) }

/* Each row has a word, and the buttons that act on it. */
.word-rows { margin: 0; padding: 0; list-style: none }
.word-rows li { justify-content: space-between; margin: 0; padding-block: .45rem; border-top: 1px solid var(--border); overflow-wrap: anywhere }
.word-rows button { height: auto; white-space: normal }

/* The shared text and the style sheet are each a sheet of paper, and are all that's printed. */
.paper { padding: clamp(1.2rem, 5vw, 3.5rem); font-size: 1.12rem }

@media print {
  .screen-only, [role="tablist"] { display: none !important }
  .paper { padding: 0; border: 0 }
}
