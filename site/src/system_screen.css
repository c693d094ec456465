.columns { --column-width: 13rem }
h2 { font-size: 1rem }
ul { display: grid; gap: .4rem; margin: 0; padding: 0; list-style: none }
li { display: grid; justify-items: start; margin: 0; overflow-wrap: anywhere }
li a { color: var(--primary-text) }
li a:not(:hover) { text-decoration: none }
