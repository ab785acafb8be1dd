/* A woven band, in the colors of the two versions. */
.page::before {
  content: "";
  display: block;
  height: 14px;
  border-block: 3px solid #5b2a4e;
  box-sizing: content-box;
  background: repeating-conic-gradient(from 45deg, #d9962b 0 25%, #2f5fb3 0 50%) 0 0 / 14px 14px;
}

header, main { max-width: 76rem; margin-inline: auto; padding-inline: clamp(1rem, 3vw, 2rem) }
header { display: flex; flex-wrap: wrap; align-items: center; justify-content: space-between; gap: .5rem; padding-block: 1rem }
main { padding-block: 0 4rem }
h1 { display: flex; align-items: center; gap: .6rem; margin: 0; font-size: 1.2rem }
.tools { --gap: .1rem }

.steps { counter-reset: step; flex-wrap: wrap; row-gap: 0 }
.steps :global([role="tab"]) { flex: none }

.steps :global([role="tab"])::before {
  counter-increment: step;
  content: counter(step) / "";
  color: var(--primary-text);
  font: 700 .85em var(--font-story);
}

#step { padding-top: 1.6rem; outline: none }
footer { display: flex; flex-wrap: wrap; justify-content: end; gap: .5rem; margin-top: 1.25rem }

@media print {
  .page::before, header, footer { display: none }
}
