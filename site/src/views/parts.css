.side-tag {
  display: inline-grid;
  flex: none;
  place-items: center;
  width: 1.4rem;
  height: 1.4rem;
  border-radius: 50%;
  background: var(--ink);
  color: var(--card);
  font: 700 .75rem/1 var(--font-sans);
}

.tiles { display: inline-flex; flex-wrap: wrap; gap: .3em .09em }

.tile {
  display: grid;
  min-width: .95em;
  overflow: hidden;
  border-radius: .22em;
  background: light-dark(#f1ece3, #2a2623);
  line-height: 1.5;
  text-align: center;
}

.tile > span { padding-inline: .14em }
.differs > span { background: var(--tint); color: var(--ink); font-weight: 700 }
.focus { outline: 1.5px solid var(--muted-foreground); font-weight: 700 }

h2 { margin-bottom: .35rem; font-size: 1.45rem }
