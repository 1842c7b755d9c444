li { display: flex; flex-direction: column; gap: .2rem; margin: 0 }
h3 { font-size: 1.25rem }
.samples { display: grid; grid-template-columns: repeat(3, 1fr); gap: .4rem; margin-bottom: .7rem }
.deadline { display: flex; align-items: center; gap: .5rem; margin-top: auto; padding-top: .6rem; color: var(--primary-text); font-weight: 600 }
