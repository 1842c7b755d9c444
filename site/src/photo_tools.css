.empty { gap: .75rem; padding: 1.75rem }
.empty :global(button) { margin: 0 }
img { max-height: 12rem; border-radius: .5rem }
