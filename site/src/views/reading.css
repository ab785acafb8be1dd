.with-preview { display: grid; grid-template-columns: minmax(0, 1fr); align-items: start; gap: 1.5rem }
h3 { margin: 0; font-size: 1rem }

@media (min-width: 60rem) {
  .with-preview { grid-template-columns: minmax(0, 1fr) 24rem }
  aside { position: sticky; top: 1rem; max-height: calc(100dvh - 2rem); overflow: auto; font-size: .92rem }
}

.reading { margin: 0; line-height: 1.7; overflow-wrap: anywhere; white-space: pre-wrap }
mark { padding: .05em .15em; border-radius: .25em; background: var(--tint); color: var(--ink) }
.unified { --ink: var(--primary-text); --tint: var(--selected) }

@media print {
  mark { padding: 0; background: none; color: inherit }
}
