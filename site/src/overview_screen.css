/* There's one box for each item. */
.boxes { display: grid; grid-template-columns: repeat(auto-fit, minmax(.9rem, 1fr)); gap: 4px }
.box { height: 1.5rem; border-radius: 4px }
dt .box { display: inline-block; width: .8rem; height: .8rem; margin-inline-end: .4rem; vertical-align: -.05rem }
.sold { background: light-dark(#15803d, #4ade80) }
.promised { background: var(--tag) }
.may_remain { border: 1.5px dashed var(--muted-foreground) }
.lists { display: grid; grid-template-columns: minmax(0, 1fr); gap: 1.25rem }
.lists > :global(*) { margin-block: 0 }

/* The summary fills a phone's screen, so there it goes under the tabs, and after the pickup list. */
@media (width < 52rem) {
  .lists > :global([role=tablist]) { order: -1 }
  .at-the-door > .summary { order: 1 }
}
