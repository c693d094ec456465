.clash { display: grid; gap: .5rem; margin-top: .4rem; padding-inline-start: .75rem; border-inline-start: 2px solid; overflow-wrap: anywhere }
.clash > :not(.question) { color: var(--foreground) }
.clash :global(p), .clash > ol { margin: 0; white-space: pre-line }
