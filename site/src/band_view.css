.lighting { position: absolute; width: 0; height: 0; }

/* The stroke hides the hairline that would otherwise show between two pieces. */
.metal { fill: var(--gold); stroke: var(--gold); stroke-width: 0.6; }
.wall { fill: url(#wall-light); }
.rim { fill: url(#rim-light); }
.edge { fill: #3a2000; opacity: 0.4; }

.lettering {
  fill: #2e1a04;
  font: 700 32px var(--font-heading);
  text-anchor: middle;
  text-shadow: 0 1px 0 #fff8;
  user-select: none;
}

.piece { transition: translate 0.3s, opacity 0.3s, filter 0.3s; }
.piece.sawn {
  translate: calc(sin(var(--angle)) * 26px) calc(cos(var(--angle)) * -26px);
  opacity: 0.45;
  filter: grayscale(0.85);
}
