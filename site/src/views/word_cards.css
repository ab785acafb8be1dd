.difference { --choice-width: 14rem; gap: .7rem }
h3 { margin: 0; font-size: .95rem }
.context { display: flex; gap: .6rem; margin: .25rem 0; overflow-wrap: anywhere }
mark { padding: .05em .15em; border-radius: .25em; background: var(--tint); color: var(--ink) }
