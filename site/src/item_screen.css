.back { display: inline-flex; align-items: center; gap: .4rem }
.item { display: grid; grid-template-columns: minmax(0, 1fr); align-items: start; gap: 1.25rem 3rem }
.today { justify-content: space-between }
.today .price-tag { margin-inline-end: .3rem; font-size: clamp(1.5rem, 5vw, 2rem); vertical-align: middle }
.won { border-color: light-dark(#86c79b, #2f6b43); background: light-dark(#effaf1, #15261b) }

@media (width >= 52rem) {
  .item { grid-template: auto 1fr / minmax(0, 1fr) minmax(0, 1fr) }
  .about { grid-area: 1 / 1 / 3 }
}
