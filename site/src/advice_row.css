.advice { display: grid; grid-template-columns: minmax(0, 14rem) minmax(0, 1fr); gap: .6rem 1.5rem; padding: 1rem 1.25rem; overflow-wrap: anywhere }
.advice:not(:first-child) { border-top: 1px solid var(--border) }
.stopped { background: var(--down-wash) }
header { display: grid; align-content: start; gap: .3rem }
header .row { --gap: .5rem; font-size: .875em }
h3 { font-size: 1rem }
h3 a { color: var(--primary-text) }
h3 a:not(:hover) { text-decoration: none }
h4 { display: flex; align-items: center; gap: .45rem; font-size: 1.05rem; font-weight: 600 }
.answer { display: grid; align-content: start; gap: .6rem }
.offered { display: grid; gap: .3rem }
.skipped { display: grid; gap: .15rem; margin: 0; padding: .6rem 0 0; border-top: 1px dashed var(--border) }

@media (max-width: 70rem) { .advice { grid-template-columns: minmax(0, 1fr); padding-inline: 1rem } }
