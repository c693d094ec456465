.steps { margin: 0; overflow-wrap: anywhere }
ol.steps { padding-inline-start: 1.4em; list-style: decimal }
ol.steps li + li { margin-top: .15em }
ol.steps li::marker { color: var(--muted-foreground) }
.needs { color: var(--muted-foreground); font-size: .875em }

.ruled-out { display: flex; gap: .5em; color: var(--muted-foreground); font-size: .925em }
.ruled-out > :global(svg) { flex: none; margin-top: .25em; color: var(--down) }
.ruled-out s { margin-inline-end: .25em }
.ruled-out small { font-size: .925em }
