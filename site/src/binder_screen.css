.reader { display: flex; align-items: start; gap: 1.5rem; width: 100%; max-width: 75rem; margin-inline: auto; padding: 0 2rem 0 1.5rem }
.reader > .stack { flex: 1; min-width: 0; --gap: 1.1rem; padding-block: 1.5rem 4rem }
aside { flex: 0 0 17rem; position: sticky; top: var(--look-bars); max-height: calc(100dvh - var(--look-bars)); padding-block: 1.75rem; overflow-y: auto; scrollbar-width: thin }
header { align-items: start }
hgroup { flex: 1 1 12rem }
h1 { margin: 0 }
.done { position: sticky; bottom: 0; width: 100%; margin-top: 1rem; box-shadow: 0 1.5rem 0 1.5rem var(--card), 0 0 0 .6rem var(--card) }

.situation { display: flex; flex-wrap: wrap; align-items: center; gap: .4rem .75rem; min-height: 3.4rem; padding: .6rem 1rem; border-radius: var(--radius); background: var(--muted) }
.situation p { margin: 0; flex: 1 1 14rem }
.situation small { color: var(--muted-foreground) }
.situation > :global(svg) { flex: none; width: 1.25rem; height: 1.25rem; color: var(--muted-foreground) }
.in-outage { background: var(--down-wash) }
.in-outage strong, .in-outage > :global(svg) { color: var(--down) }

.filters, .counts { display: flex; flex-wrap: wrap; gap: .5rem }
.filters input { flex: 2 1 9rem; width: auto; min-width: 0 }
.filters :global(select) { flex: 1 1 10.5rem; width: auto; min-width: 0 }
.counts button { padding-inline: .6rem; font-size: .875rem; font-weight: 400 }
.counts [aria-pressed=true] { border-color: var(--primary); box-shadow: 0 0 0 1px var(--primary) }

@media (max-width: 48rem) {
  .reader { padding-inline: 1rem }
  .reader > .stack > button { width: 100%; min-height: 2.75rem }
  .counts button { padding-inline: .5rem; font-size: .8rem }
}
