.step { gap: 1.4rem }
.welcome { display: flex; flex-wrap: wrap; align-items: center; gap: 1.5rem 3rem }
.welcome > .stack { flex: 1 1 28rem; gap: .75rem }
h2 { font-size: clamp(1.4rem, 3vw, 1.8rem); line-height: 1.2 }
.emblem { font-size: clamp(2rem, 4.5vw, 3rem) }

.story { display: grid; align-content: start; gap: .5rem; padding: 0; border: 0 }
.story .row { gap: .5rem }

textarea {
  height: 14rem;
  max-height: none;
  padding: .8rem 1rem;
  border-top: 3px solid var(--ink);
  background: var(--card);
  field-sizing: fixed;
  line-height: 1.6;
}

.groups { gap: .4rem }
