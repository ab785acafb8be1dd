ul { margin: 0; padding: 0; list-style: none }
li { justify-content: space-between; margin: 0; padding-block: .45rem; border-top: 1px solid var(--border); overflow-wrap: anywhere }
button { height: auto; white-space: normal }
