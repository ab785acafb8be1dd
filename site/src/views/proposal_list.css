h3 { margin: 0 }
b { font-size: 1.1rem }
.about { display: grid; flex: 1 1 16rem }
.answers { --gap: .5rem }
form { display: flex; flex: 1 1 14rem; flex-direction: row; gap: .5rem; margin: 0 }
form > :global(input) { flex: 1; width: 11rem; min-width: 0 }
.word-rows button { min-height: 2.25rem; overflow-wrap: normal }
.alert { flex-basis: 100%; margin: 0 }
