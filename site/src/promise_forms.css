form { gap: .5rem }
.figure-row { display: grid; align-items: start; gap: .75rem }
[role=status] { font-weight: 500 }

@media (width >= 30rem) {
  .figure-row { grid-template-columns: 1fr auto }

  /* This lines the button up with the field, whether or not there's a message under that. */
  .figure-row > button { margin-top: calc(1lh + 6px) }
}
