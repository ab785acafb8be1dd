article { font: 1rem/1.55 var(--font-story); overflow-wrap: anywhere }
h3 { margin: 0; font: 700 1.8rem var(--font-story) }

h4 {
  margin: 1.8rem 0 .7rem;
  padding-bottom: .3rem;
  border-bottom: 2px solid var(--primary-text);
  color: var(--primary-text);
  font: 700 .95rem var(--font-sans);
  break-after: avoid;
}

ul { margin: 0; padding: 0; list-style: none }
.convention { margin-bottom: 1.1rem; break-inside: avoid }
li + .convention { margin-top: 1.1rem }
dl { display: grid; grid-template-columns: 6.5rem minmax(0, 1fr); align-items: baseline; gap: .15rem .75rem; margin: .3rem 0 0 }
dt { color: var(--muted-foreground); font: .85rem var(--font-sans) }
dd { margin: 0 }
