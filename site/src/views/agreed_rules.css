h3 { margin: 0 }
.place { display: flex; gap: .5rem; width: 100% }
.place > :global(:is(select, input)) { flex: 1; min-width: 0 }
.place > select { flex: 2.5 }
