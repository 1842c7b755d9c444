.picture {
  display: grid;
  place-items: center;
  aspect-ratio: 4 / 3;
  overflow: hidden;
  border-radius: .6rem;
  background: light-dark(oklch(.94 .035 var(--hue)), oklch(.3 .035 var(--hue)));
  color: light-dark(oklch(.52 .08 var(--hue)), oklch(.75 .07 var(--hue)));
}
.picture img { width: 100%; aspect-ratio: inherit; object-fit: cover }
.large { position: relative; height: min(30rem, 90vw); overflow: hidden; border-radius: .6rem; background: var(--cardboard) }
.picture :global(svg) { width: 38%; height: auto; stroke-width: 1 }
.sand { --hue: 70 }
.leaf { --hue: 150 }
.rose { --hue: 30 }
.sky { --hue: 240 }
