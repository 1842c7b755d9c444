@import "stet/look";

/* The colors are a rental truck's orange, cardboard, and a yard sale's yellow tags. */
@palette { color: #c2410c; gray: warm }

:root {
  --font-heading: "Iowan Old Style", Charter, Georgia, "Liberation Serif", serif;
  --font-size: 15px;
  --cardboard: light-dark(#f7ecdb, #2e251b);
  --tag: #fcd34d;
  --tag-ink: #3b2506;
}

h1 { font-size: 2rem }
h2 { font-size: 1.35rem }
h1, h2, h3 { overflow-wrap: anywhere }
.brand { font: 700 clamp(.95rem, 4.2vw, 1.15rem) var(--font-heading) }
main.narrow { max-width: 44rem }
main > form { max-width: none }

.field-row { display: grid; grid-template-columns: repeat(auto-fit, minmax(9rem, 1fr)); align-items: start; gap: 1rem }
.field-row input { width: 100% }
.card.stack > * { margin-block: 0 }
.sales { display: grid; grid-template-columns: repeat(auto-fill, minmax(min(19rem, 100%), 1fr)); gap: 1.25rem; padding: 0; list-style: none }
.as-typed { white-space: pre-line; overflow-wrap: anywhere }
.directions { display: flex; gap: .6rem; font-weight: 500 }
.directions svg { flex: none; margin-top: .2em; color: var(--primary-text) }

/* A tile's link covers all of it. */
.tile { position: relative }
.tile > * { margin: 0 }
.tile h3 a { color: inherit; text-decoration: none }
.tile h3 a::after { content: ""; position: absolute; inset: 0 }
.tile:hover h3 a { color: var(--primary-text) }

.price-tag {
  display: inline-block;
  padding: .2em .6em .2em 1.25em;
  border-radius: 0 .25em .25em 0;
  clip-path: polygon(.7em 0, 100% 0, 100% 100%, .7em 100%, 0 50%);
  background: radial-gradient(circle at .7em 50%, var(--tag-ink) .11em, var(--tag) .14em);
  color: var(--tag-ink);
  font-size: 1.15rem;
  font-weight: 700;
  line-height: 1.3;
}
.stamp { padding: .2em .7em; border-radius: .25em; background: var(--foreground); color: var(--background); font-size: .85rem; font-weight: 700; letter-spacing: .06em; text-transform: uppercase; rotate: -4deg }
.stamp.yours { background: #166534; color: white }

.sign-in { width: 100%; max-width: 24rem; margin-inline: auto }
.signed-out { visibility: hidden }
.sign-in-again { width: 26rem; border: 0; background: none; box-shadow: none }
.sign-in-again[open] { display: grid; gap: 1rem }
.sign-in-again > .row { order: -1 }
.sign-in-again::backdrop { background: var(--background) }
fieldset[name=code] { display: contents }
.sign-in-dialog { width: 24rem; padding: 0; border: 0 }
