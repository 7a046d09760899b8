.leaks { --tone: var(--leak); }
figure { margin: 0; }

figure svg {
  display: block;
  width: 100%;
  aspect-ratio: 4;
  border-radius: 6px;
  background: var(--sunken);
}

figure :global(.ring) { display: none; }
figcaption { margin-top: 6px; font-variant-numeric: tabular-nums; }
