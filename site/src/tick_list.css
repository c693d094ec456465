.tick-list { display: grid; gap: .9rem }
header, legend { padding-inline: .5rem }
h2, header p { margin: 0 }
h2 { font-size: 1.2rem }
header p { color: var(--muted-foreground); font-size: .875em }
fieldset { display: grid; gap: 1px; margin: 0; padding: 0; border: 0 }
legend { margin-bottom: .2rem; color: var(--muted-foreground); font-size: .75rem; font-weight: 600; letter-spacing: .05em; text-transform: uppercase }

.tick { display: flex; align-items: center; gap: .6rem; padding: .25rem .5rem; border-radius: .4rem; font-weight: 400; cursor: pointer }
.tick:hover { background: var(--muted) }
.tick input { flex: none; margin: 0 }
.name { flex: 1; display: grid; justify-items: start; overflow-wrap: anywhere }
.tick small { font-size: .75rem; white-space: nowrap }
.example { margin-top: -.15rem; color: var(--muted-foreground); font-weight: 400; line-height: 1 }
/* This keeps its room while it's empty, so that a tick doesn't move the rows below it. */
.state { flex: none; min-width: 4rem; text-align: end; line-height: 1 }
.state small { color: var(--down); font-weight: 600 }
.ticked, .ticked:hover { background: var(--down-wash); font-weight: 600 }
.knocked-out span { color: var(--muted-foreground) }
.knocked-out .state small { font-weight: 400 }

@media (pointer: coarse) { .tick { padding-block: .6rem } }
