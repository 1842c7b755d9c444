.picture {
  display: grid;
  place-items: center;
  aspect-ratio: 4 / 3;
  overflow: hidden;
  border-radius: .6rem;
  background: light-dark(oklch(.94 .035 var(--hue)), oklch(.3 .035 var(--hue)));
  color: light-dark(oklch(.52 .08 var(--hue)), oklch(.75 .07 var(--hue)));
}
.picture :global(svg) { width: 38%; height: auto; stroke-width: 1 }
.tint-0 { --hue: 70 }
.tint-1 { --hue: 150 }
.tint-2 { --hue: 30 }
.tint-3 { --hue: 240 }
