.stage {
  display: grid;
  place-content: center;
  container-type: size;
  background: var(--sunken);
}

#screen {
  width: min(100cqw - 24px, (100cqh - 24px) * 16 / 9);
  box-shadow: 0 0 0 1px var(--border), 0 8px 32px #0008;
  touch-action: none;
  user-select: none;
}

@media (width < 900px) {
  .stage { aspect-ratio: 16 / 9; }
  #screen { width: 100cqw; }
}
