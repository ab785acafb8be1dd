.side-tag {
  display: inline-grid;
  flex: none;
  place-items: center;
  width: 1.4rem;
  height: 1.4rem;
  border-radius: 50%;
  background: var(--ink);
  color: var(--card);
  font: 700 .75rem/1 var(--font-sans);
}

.tiles { display: inline-flex; flex-wrap: wrap; gap: .3em .09em }

.tile {
  display: grid;
  min-width: .95em;
  overflow: hidden;
  border-radius: .22em;
  background: var(--tile);
  line-height: 1.5;
  text-align: center;
}

.tile > span { padding-inline: .14em }
.differs > span { background: var(--tint); color: var(--ink); font-weight: 700 }
.focus { outline: 1.5px solid var(--muted-foreground); font-weight: 700 }

h2 { margin-bottom: .35rem; font-size: 1.45rem }

.chooser { display: grid; grid-template-columns: repeat(auto-fit, minmax(var(--choice-width, 8rem), 1fr)); gap: .6rem }

.chooser button {
  justify-content: space-between;
  height: auto;
  padding: .55rem .8rem;
  border: 2px solid var(--border);
  background: var(--card);
  color: var(--ink);
  font-size: 1.2rem;
  font-weight: 700;
  overflow-wrap: anywhere;
  white-space: normal;
}

.chooser button:hover { border-color: var(--ink) }
.chooser button[aria-pressed="true"] { border-color: var(--ink); background: var(--tint) }
.tick { display: flex; visibility: hidden }
[aria-pressed="true"] .tick { visibility: visible }
