header { display: grid; grid-template-columns: 1fr auto; align-items: center; gap: .5rem; margin: 0 }
h3 { margin: 0; font: 700 1.3rem var(--font-story) }
h4 { margin: 0; font-size: .9rem }
ul { display: flex; flex-wrap: wrap; margin: 0; padding: 0; list-style: none }
li { margin: 0 }

.places { grid-column: 1 / -1; gap: .35rem }
.places li { padding: .15rem .7rem; border-radius: 1rem; background: var(--selected); font-size: .9rem }

.evidence { gap: .6rem 1.3rem; margin-top: .5rem }
.counterexamples .evidence { display: grid; gap: 0 }

.counterexamples li {
  display: flex;
  flex-wrap: wrap;
  align-items: center;
  gap: .3rem 1rem;
  padding-block: .45rem;
  border-top: 1px solid var(--border);
}

small { flex: 1 1 8rem; color: var(--muted-foreground) }
