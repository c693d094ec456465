/* This keeps its line while it's blank, so that the screen doesn't jump as a change is stored. */
.readiness { display: flex; align-items: center; gap: .3rem; min-height: 1.5em; margin: 0; font-size: .8rem; line-height: 1.5 }
.readiness:not(.warning) { color: var(--muted-foreground) }
