/* A system's badge is outlined, since a chip and a highlighted option have a badge's usual color. */
.example { padding-block: 0; background: var(--card); box-shadow: inset 0 0 0 1px var(--border); color: var(--muted-foreground); font-size: .75rem }
