.weak-points { display: grid; gap: .3rem }
details { margin: 0; padding: 0; border: 0; border-radius: .45rem; background: var(--down-wash) }
summary { margin: 0; padding: .35rem .7rem; color: var(--down); font-weight: 600; overflow-wrap: anywhere }
ul { display: grid; gap: .25rem; margin: 0; padding: .1rem .7rem .6rem }
