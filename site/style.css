@import "stet/look";

/* A calm hospital blue, which leaves red and amber to mean that something is wrong. */
@palette { color: #0b5cad; gray: cool }

:root {
  --font-size: 15px;
  --down: light-dark(#b3261e, #ff9d94);
  --down-wash: light-dark(#fdf0ee, #33191a);
}

/* An admin's six links only fit a tablet's bar without their icons. */
.account-name { max-width: 11rem; overflow: hidden; text-overflow: ellipsis }
@media (max-width: 70rem) { .account-name { display: none } }
@media (48rem < width <= 64rem) { .shell > header > nav svg { display: none } }

/* What sticks below the bar has to clear an offline copy's notice too. */
.offline-notice + main { --look-bars: calc(var(--control-height) + 3.75rem) }

/* These are all laid out with gaps. */
.divider > h2, .sheet :is(h3, h4, p) { margin: 0 }

/* A department's tasks look like a sheet behind a binder's divider. */
.divider > h2 { width: fit-content; max-width: 90%; padding: .3rem 1.25rem; border-radius: .6rem .6rem 0 0; background: var(--primary); color: var(--primary-foreground); font-size: .9rem }
.divider > .sheet { border-top: 2px solid var(--primary); border-start-start-radius: 0 }
.sheet { overflow: hidden; border: 1px solid var(--border); border-radius: var(--radius); background: var(--card) }

/* A main column, with short notes in its margin. */
.with-margin { display: grid; grid-template-columns: minmax(0, 1fr) 20rem; align-items: start; gap: 2rem }
.with-margin > aside { display: grid; gap: 1.75rem }
.with-margin > aside > section { display: grid; gap: .5rem; margin: 0; padding: 0; border: 0 }
.with-margin > aside :is(h2, p) { margin: 0 }
.with-margin > aside .status { white-space: normal }
@media (max-width: 60rem) { .with-margin { grid-template-columns: minmax(0, 1fr) } }
h1 { overflow-wrap: anywhere }
@media print { .shell > header { display: none } }

.picker { display: grid; gap: .35rem }
.workaround-cards > li { align-items: start }

.sign-in { width: 100%; max-width: 24rem; margin-inline: auto }
main > .sign-in { margin-top: 8dvh }
.sign-in .logo { width: 2.75rem; height: 2.75rem; margin-bottom: .6rem; padding: .55rem; border-radius: .7rem; background: var(--primary); color: var(--primary-foreground) }
.signed-out { visibility: hidden }
.sign-in-again { width: 26rem; border: 0; background: none; box-shadow: none }
.sign-in-again[open] { display: grid; gap: 1rem }
.sign-in-again > .row { order: -1 }
.sign-in-again::backdrop { background: var(--background) }
