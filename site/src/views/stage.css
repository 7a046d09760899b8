.stage {
  display: grid;
  place-content: center;
  container-type: size;
  background: var(--sunken);
}

#screen {
  width: min(100cqw - 24px, (100cqh - 24px) * 16 / 9);
  box-shadow: 0 0 0 1px var(--border), 0 8px 32px #0008;
  touch-action: none;
  user-select: none;
}

/* The stage finds what's under the pointer itself, so a shape can go while it's being dragged. */
#screen > :global(*) { pointer-events: none; }

.outline, .route, .handle, .stop {
  stroke: #6477ff;
  stroke-width: 2;
  vector-effect: non-scaling-stroke;
}

.outline, .route { fill: none; }
.handle, .stop { fill: #fff; }
.off, .route { stroke-dasharray: 3 4; }

@media (width < 900px) {
  .stage { width: 100%; max-height: var(--tallest-part); aspect-ratio: 16 / 9; }
  #screen { width: min(100cqw, var(--tallest-part) * 16 / 9); }
}
