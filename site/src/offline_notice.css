/* This stays under the bar, since a reload can open a screen halfway down. */
.offline-notice { position: sticky; top: calc(var(--control-height) + 1.25rem); z-index: 9; display: flex; align-items: center; justify-content: center; gap: .6rem; padding: .5rem 1rem; border-bottom: 1px solid var(--border); background: var(--muted) }
.offline-notice > :global(svg) { flex: none; width: 1.15rem; height: 1.15rem }
p { margin: 0 }
.old { background: light-dark(#fdf0cf, #3a2c0a); color: light-dark(#6b4200, #ffd88a) }

@media (max-width: 70rem) { span { display: none } }
@media (max-width: 48rem) { .offline-notice { top: 3.25rem } }

@media print {
  .offline-notice { position: static; justify-content: start; padding-inline: 0; background: none }
  span { display: none }
}
