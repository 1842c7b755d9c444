.welcome {
  display: grid;
  grid-template-columns: repeat(auto-fit, minmax(min(20rem, 100%), 1fr));
  align-items: center;
  gap: 1.5rem 3rem;
  padding: clamp(1.25rem, 4vw, 2.75rem);
  border-radius: 1rem;
  background: var(--cardboard);
}
.welcome h1 { font-size: clamp(1.9rem, 4.5vw, 3.2rem); line-height: 1.08 }
.welcome ul { display: grid; gap: 1rem; margin: 0; padding: 0 }
.welcome li { display: flex; align-items: start; gap: .9rem; margin: 0 }
.welcome strong { display: block }
.step-icon { display: grid; flex: none; place-items: center; width: 2.5rem; height: 2.5rem; border-radius: 50%; background: var(--tag); color: var(--tag-ink) }
