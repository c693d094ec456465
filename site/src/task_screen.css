.workarounds { margin: 0; padding: 0; list-style: none; counter-reset: choice }
.workarounds > li { display: flex; gap: 1rem; margin: 0; padding: 1.1rem 1.25rem; counter-increment: choice; overflow-wrap: anywhere }
.workarounds > li + li { border-top: 1px solid var(--border) }
.workarounds > li::before { content: counter(choice); display: grid; flex: none; place-items: center; width: 1.7rem; height: 1.7rem; border-radius: 50%; background: var(--primary); color: var(--primary-foreground); font-size: .875rem; font-weight: 600 }
.workarounds > li:has(> ul)::before { background: var(--muted); color: var(--muted-foreground) }
.workarounds > li > * { display: grid; gap: .35rem; margin: 0; padding: .1rem 0 0 }
h3 { font-size: 1.05rem }
.alert p { margin: 0 }
