.banner { display: flex; flex-wrap: wrap; align-items: center; gap: 1.25rem 3rem; padding: clamp(1.25rem, 3vw, 2rem); border-radius: 1rem; background: var(--cardboard) }
.banner > .stack { flex: 1 1 22rem; min-width: 0 }
.truck { display: flex; align-items: center; gap: 1rem; padding: 1rem 1.25rem; border-radius: .75rem; background: var(--card) }
.truck :global(svg) { width: 2.75rem; height: 2.75rem; stroke-width: 1.4; color: var(--primary-text) }
.truck strong { font: 700 1.2rem var(--font-heading) }
.truck small { display: block; color: var(--muted-foreground) }

.filters { display: flex; flex-wrap: wrap; align-items: center; gap: .75rem }
.filters input { flex: 1 1 13rem; width: auto }
.filters > div { display: flex; flex: 20 1 20rem; gap: .4rem; padding: 3px; overflow-x: auto; contain: inline-size }
.filters button { flex: none; border-radius: 2rem }
.filters [aria-pressed=true] { background: var(--foreground); color: var(--background) }

.items { display: grid; grid-template-columns: repeat(auto-fill, minmax(min(14rem, 44%), 1fr)); gap: 1.75rem 1.1rem; padding: 0 }
.items li { display: grid; align-content: start; gap: .2rem; margin: 0 }
.items h3 { margin-top: .45rem; font-size: 1.1rem }
.corner { position: absolute; top: .65rem; inset-inline-start: .65rem }
.gone :global(.picture) { filter: grayscale(1); opacity: .55 }
