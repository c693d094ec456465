.stats { margin-bottom: .75rem }
@media (min-width: 60.01rem) { .stats { display: grid; grid-template-columns: 1fr 1fr 20rem; gap: 2rem } }

article { display: grid; grid-template-columns: minmax(0, 2fr) minmax(0, 3fr); align-items: start; gap: .6rem 1.5rem; padding: 1.1rem 1.25rem; overflow-wrap: anywhere }
article + article { border-top: 1px solid var(--border) }
article > * { display: grid; gap: .3rem }
article p { font-size: .875rem }
article .button { justify-self: start; margin-top: .3rem }
h3 { font-size: 1rem }
h3 a { color: var(--primary-text) }
:is(h3, .culprits) a:not(:hover) { text-decoration: none }

.culprits { display: grid; gap: .85rem; margin: .3rem 0 0; padding: 0; list-style: none }
.culprits li { display: grid; grid-template-columns: minmax(0, 1fr) auto; gap: .25rem 1rem; margin: 0; overflow-wrap: anywhere }
.bar { grid-column: 1 / -1; height: .45rem; border-radius: 1rem; background: var(--muted) }
.bar > div { min-width: .45rem; height: 100%; border-radius: inherit; background: var(--down) }

@media (max-width: 48rem) { article { grid-template-columns: minmax(0, 1fr); padding-inline: 1rem } }
