@import "stet/look";

@palette { color: #6b2f5b; gray: warm }

/* The versions are indigo and ochre. Red and green would say that one of them is wrong. */
:root {
  --a-ink: light-dark(#1f4a99, #a9c6ff);
  --a-tint: light-dark(#dde8fb, #1f3258);
  --b-ink: light-dark(#7d4a00, #f6c979);
  --b-tint: light-dark(#fbe7bf, #4a3510);
  --paper: light-dark(#faf6ef, #191614);
  --font-story: "Charis SIL", Charter, Georgia, "DejaVu Serif", serif;
  --font-heading: var(--font-story);
  --font-size: 1rem;
}

@media screen {
  html, body { background: var(--paper) }
}

.side-a { --ink: var(--a-ink); --tint: var(--a-tint) }
.side-b { --ink: var(--b-ink); --tint: var(--b-tint) }

h2, [lang="qu"] { font-family: var(--font-story) }

.card { background: var(--card) }
.lead { max-width: 46rem; color: var(--muted-foreground) }

/* The shared text and the style sheet are each a sheet of paper, and are all that's printed. */
.paper { padding: clamp(1.2rem, 5vw, 3.5rem); font-size: 1.12rem }

@media print {
  .screen-only, [role="tablist"] { display: none !important }
  .paper { padding: 0; border: 0 }
}
