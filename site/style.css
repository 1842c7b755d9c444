@import "stet/look";

/* The colors are a rental truck's orange, cardboard, and a yard sale's yellow tags. */
@palette { color: #c2410c; gray: warm }

:root {
  --font-heading: "Iowan Old Style", Charter, Georgia, "Liberation Serif", serif;
  --font-size: 15px;
  --cardboard: light-dark(#f7ecdb, #2e251b);
  --tag: #fcd34d;
  --tag-ink: #3b2506;
}

h1 { font-size: 2rem }
h2 { font-size: 1.35rem }
h1, h2, h3 { overflow-wrap: anywhere }
.brand { display: flex; align-items: center; gap: .5rem; font: 700 1.15rem var(--font-heading); color: inherit; text-decoration: none }
.brand svg { color: var(--primary-text) }
main > .brand { justify-content: center }

.field-row { display: grid; grid-template-columns: repeat(auto-fit, minmax(9rem, 1fr)); align-items: start; gap: 1rem }

.sign-in { width: 100%; max-width: 24rem; margin-inline: auto }
.signed-out { visibility: hidden }
.sign-in-again { width: 26rem; border: 0; background: none; box-shadow: none }
.sign-in-again[open] { display: grid; gap: 1rem }
.sign-in-again > .row { order: -1 }
.sign-in-again::backdrop { background: var(--background) }
fieldset[name=code] { display: contents }
.sign-in-dialog { width: 24rem; padding: 0; border: 0 }
