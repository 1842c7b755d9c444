article a { color: inherit; text-decoration: none }
article a:hover { color: var(--primary-text) }
li { flex-wrap: wrap; align-items: center; gap: .5rem .8rem }
.thumbnail { flex: none; width: 4.5rem }
.about { flex: 1 1 11rem }
.about p { display: flex; flex-wrap: wrap; align-items: center; gap: .2rem .6rem; font-weight: 600 }
.about small { white-space: normal }
.note { font-size: .9rem; font-weight: 500 }
li > :global(button) { margin-inline-start: auto }
.totals { display: grid; grid-template-columns: 1fr auto; align-items: baseline; gap: .3rem; margin: 0 }
.totals:empty { display: none }
.totals dd { margin: 0; font-weight: 700; text-align: end }
.directions { padding: .8rem 1rem; border-radius: .6rem; background: var(--cardboard) }
