.timeline { height: min(290px, 35dvh); overflow-y: auto; font-size: 13px; user-select: none; }
.group { padding-block: 4px; }
.group + .group { border-top: 1px solid var(--border); }
.hint { margin: 16px; text-align: center; }

.ruler {
  position: sticky;
  top: 0;
  z-index: 1;
  border-bottom: 1px solid var(--border);
  background: var(--card);
  color: var(--muted-foreground);
  font-size: 11px;
}

.ruler:has(:focus-visible) { outline: 2px solid var(--mask); outline-offset: -2px; }

.tick {
  position: absolute;
  bottom: 0;
  padding-left: 3px;
  border-left: 1px solid #fff3;
  pointer-events: none;
}

.safe { color: var(--safe); }
.leaky { color: var(--leak); }
.in-view { background: color-mix(in srgb, var(--safe) 45%, var(--sunken)); }
.proposal { --diamond: var(--safe); color: var(--safe); }
.proposed { border: 1px dashed color-mix(in srgb, var(--safe) 60%, transparent); }
.leak, .leaking { background: var(--leak); }

/* A leak is taller than the cover round it, so that color isn't all that tells them apart. */
.leak {
  position: absolute;
  inset-block: calc(50% - 9px);
  min-width: 4px;
  min-height: 0;
  padding: 0;
  border-radius: 2px;
}

.leak:hover, .leak.open { box-shadow: 0 0 0 1.5px #fff; }

.legend { display: flex; align-items: center; gap: 5px; margin: 0 14px 0 0; font-size: 12px; }

.swatch {
  width: 10px;
  height: 10px;
  margin-left: 8px;
  border: 1px solid #fff3;
  border-radius: 2px;
}

@media (width < 900px) {
  .timeline { height: auto; max-height: min(290px, var(--tallest-part)); }
  .legend, .tick:nth-of-type(even) { display: none; }
}
