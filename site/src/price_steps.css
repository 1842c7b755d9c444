/* A long sale's stairs scroll sideways, and don't widen the page. */
.steps { display: flex; align-items: end; gap: 4px; margin: 0; padding: 4px 2px; overflow-x: auto; contain: inline-size; list-style: none }
li { flex: 1 0 3.1rem; min-width: max-content; max-width: 12rem; margin: 0 }
button { display: grid; grid-template-columns: 1fr; gap: 4px; width: 100%; text-align: center; white-space: nowrap }
button:disabled { opacity: 1; cursor: default }
.amount { font-weight: 600; font-variant-numeric: tabular-nums }
.day { color: var(--muted-foreground); font-size: .8rem }
.bar { min-height: 3px; border-radius: 6px 6px 0 0; background: light-dark(#e9d6b9, #54432f) }
.today .bar { background: var(--tag) }
button:enabled:hover .bar { background: color-mix(in srgb, var(--primary) 55%, transparent) }
.steps button[aria-pressed=true] .bar { background: var(--primary) }
.steps:has(li:nth-child(6)) li { flex-basis: 3.9rem }
