form { gap: .5rem }
.figure-row { display: flex; flex-wrap: wrap; align-items: end; gap: .75rem }
.figure-row > :global(div) { flex: 1 1 12rem }
[role=status] { font-weight: 500 }
