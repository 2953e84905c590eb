.chain-picture {
  display: block;
  width: 100%;
  margin-inline: auto;
  overflow: visible;
  print-color-adjust: exact;
}
.yard {
  display: grid;
  overflow: hidden;
  border-radius: 0.5rem;
  background: var(--yard);
  --least-scale: 0.7;
}

.chain-scroller { display: grid; overflow-x: auto; outline-offset: -2px }
.ground { overflow: hidden }

@media screen {
  .long > .ground { min-width: calc(var(--full-width) * var(--least-scale, 0)) }
}

path { fill: none; stroke-linecap: round }
text { fill: var(--foreground); font-size: 14px; text-anchor: middle }

.leads, .ring { --metal: light-dark(#7d838a, #9aa1a9) }
.holding { --metal: light-dark(#c62f26, #ff7a6e) }

.lead { transition: opacity 0.25s }
.lead .flat { stroke: var(--metal); stroke-width: 11; stroke-dasharray: 6 16 }
.lead .hole { stroke: var(--yard); stroke-width: 5; stroke-dasharray: 6 16 }
.lead .edge {
  stroke: var(--metal);
  stroke-width: 3.5;
  stroke-dasharray: 12 10;
  stroke-dashoffset: 14;
}

.ring rect { fill: var(--yard); stroke: var(--metal); stroke-width: 5 }
.ring text { font-weight: 700 }

.lock, .shackle { transition: transform 0.25s }
.shackle { stroke: light-dark(#4a4f55, #d3d7dc); stroke-width: 6; transform-origin: -12px 16px }
.holding .shackle { stroke: var(--metal) }
.body { stroke: #0005; stroke-width: 1.5 }
.initials { fill: #1f1d1a; font-size: 16px; font-weight: 700; text-transform: uppercase }
.owner, .marking {
  paint-order: stroke;
  stroke: var(--yard);
  stroke-width: 5;
  stroke-linejoin: round;
}
.owner { font-weight: 600 }
.marking, .fence text { fill: var(--muted-foreground); font-size: 13px }

.open .lead { opacity: 0.25 }
.open .lock { transform: translateY(6px) }
.open .shackle { transform: translateY(-4px) rotate(-32deg) }

.post { fill: light-dark(#a9825a, #80603f) }
.grain { stroke: #0003; stroke-width: 2 }
.wire { stroke: light-dark(#cbc6b6, #45453f); stroke-width: 1.5 }
.frame, .rail { stroke: light-dark(#a9bba4, #465a49); stroke-linecap: butt }
.frame { stroke-width: 12 }
.rail { stroke-width: 7 }

@media (prefers-reduced-motion: reduce) {
  .lead, .lock, .shackle { transition: none }
}

/* A short chain shrinks to fit a phone, so its smallest words are drawn larger there.
   lettering.stet has these sizes too, and picture.stet this width. */
@media (max-width: 40rem) {
  .long { --least-scale: 0.95 }
  .chain-scroller:not(.long) :is(.owner, .ring text, .initials) { font-size: 18px }
  .chain-scroller:not(.long) :is(.marking, .fence text) { font-size: 16px }
}
