form { gap: .5rem }
.figure-row { display: flex; align-items: start; gap: .75rem }
.figure-row > :global(div) { flex: 1; min-width: 0 }

/* This lines the button up with the field, whether or not there's a message under that. */
.figure-row > button { margin-top: calc(1lh + 6px) }
[role=status] { font-weight: 500 }
