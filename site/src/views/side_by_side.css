.legend { display: flex; flex-wrap: wrap; gap: .6rem; margin: 0; padding: 0; list-style: none }
.legend li { margin: 0; padding: .35rem .8rem; border-radius: .5rem; background: var(--card) }
.legend b { font: 700 1.2rem var(--font-story) }
.legend .kind-spelling { background: linear-gradient(var(--a-tint) 50%, var(--b-tint) 50%) }
.kind-word_difference { border: 1.5px dashed var(--primary-text) }

.line { display: flex; gap: .9rem; padding-block: .7rem }
.line + .line { border-top: 1px solid var(--border) }
.margin { display: grid; align-content: start; gap: .2rem; padding-top: .3rem }
.words { display: flex; flex-wrap: wrap; align-items: center; gap: .9rem .3rem; min-width: 0 }

.word {
  display: flex;
  flex-wrap: wrap;
  gap: 0;
  width: auto;
  max-width: 100%;
  padding: .2rem .25rem;
  border-radius: .45rem;
  font: inherit;
  font-size: 1.1rem;
  overflow-wrap: anywhere;
  white-space: normal;
}

.word:hover { background: var(--secondary) }
.run { display: grid; grid-auto-rows: minmax(1.6rem, auto); line-height: 1.6rem; text-align: center }
.differs { min-width: .6em; overflow: hidden; border-radius: .25rem }
.differs > span { padding-inline: .1em; background: var(--tint); color: var(--ink); font-weight: 700 }

.large { font-size: 1.7rem }
