article { padding: 1rem 1.25rem; overflow-wrap: anywhere; break-inside: avoid }
article + article { border-top: 1px solid var(--border) }
article header { display: flex; align-items: baseline; justify-content: space-between; gap: 1rem }
article small { color: var(--muted-foreground); white-space: nowrap }
h3 { color: var(--primary-text); font-size: 1.1rem }
h4 { font-size: 1rem }
.choice { display: grid; grid-template-columns: minmax(0, 3fr) minmax(0, 2fr); gap: .3rem 1.5rem; margin-top: .7rem }
.unless { padding-inline-start: .75rem; border-inline-start: 2px solid var(--border); font-size: .875rem }
.controls :global(select) { width: auto }

@media screen and (max-width: 48rem) { .choice { grid-template-columns: minmax(0, 1fr) } }

@media print {
  .controls { display: none }
  .divider > h2 { break-after: avoid; print-color-adjust: exact }
  .sheet { overflow: visible }
}
