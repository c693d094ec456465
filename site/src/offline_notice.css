.offline-notice { display: flex; align-items: center; justify-content: center; gap: .6rem; padding: .5rem 1rem; border-bottom: 1px solid var(--border); background: var(--muted) }
.offline-notice > :global(svg) { flex: none; width: 1.15rem; height: 1.15rem }
p { margin: 0 }
.old { background: light-dark(#fdf0cf, #3a2c0a); color: light-dark(#6b4200, #ffd88a) }

@media print {
  .offline-notice { justify-content: start; padding-inline: 0; background: none }
  span { display: none }
}
