.tick-list { display: grid; gap: .9rem }
header, legend { padding-inline: .5rem }
h2, header p { margin: 0 }
h2 { font-size: 1.2rem }
header p { color: var(--muted-foreground); font-size: .875em }
fieldset { display: grid; gap: 1px; margin: 0; padding: 0; border: 0 }
legend { margin-bottom: .2rem; color: var(--muted-foreground); font-size: .75rem; font-weight: 600; letter-spacing: .05em; text-transform: uppercase }

.tick { display: flex; align-items: center; gap: .6rem; padding: .25rem .5rem; border-radius: .4rem; font-weight: 400; cursor: pointer }
.tick:hover { background: var(--muted) }
.tick input { flex: none; margin: 0 }
.tick span { flex: 1; overflow-wrap: anywhere }
.tick small { color: var(--down); font-size: .75rem; font-weight: 600; line-height: inherit; white-space: nowrap }
/* Two notes fit beside one line, so that a tick doesn't move the rows below it. */
.tick div { display: grid; justify-items: end; margin-block: -.25rem; line-height: .8rem }
.tick .example { color: var(--muted-foreground); font-weight: 400 }
.ticked, .ticked:hover { background: var(--down-wash); font-weight: 600 }
.knocked-out span { color: var(--muted-foreground) }
.knocked-out small { font-weight: 400 }

@media (pointer: coarse) { .tick { padding-block: .6rem } }
