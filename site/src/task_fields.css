.workaround-fields { display: grid; flex: 1; gap: .8rem; min-width: 0; padding: .2rem .4rem .5rem 0 }
h2, h3 { margin: 0 }
h3 { color: var(--primary-text); font-size: 1rem }
aside { position: sticky; top: calc(var(--look-bars) + 1.5rem) }
