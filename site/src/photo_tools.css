.empty { padding: 1.25rem }
img { max-height: 12rem; border-radius: .5rem }
