.leaks { --tone: var(--leak); }

/* After a long name, the frames go whole onto the next line. */
.what { display: flex; flex-wrap: wrap; column-gap: 8px; }

figure { margin: 0; }

figure svg {
  display: block;
  width: 100%;
  aspect-ratio: 4;
  border-radius: 6px;
  background: var(--sunken);
}

figure :global(.ring) { display: none; }
figcaption { margin-top: 6px; font-variant-numeric: tabular-nums; }
