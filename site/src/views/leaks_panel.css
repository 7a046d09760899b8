.intro { display: flex; align-items: center; gap: 16px; }
.intro p { margin: 0; }
.intro button { flex: none; }

.leaks { display: grid; gap: 6px; margin: 0; padding: 0; list-style: none; outline: none; }
.leaks > li { border: 1px solid var(--border); border-radius: 8px; background: var(--card); }
.leaks > .open { border-color: color-mix(in srgb, var(--leak) 55%, transparent); }

.summary { display: flex; align-items: center; gap: 8px; width: 100%; padding: 9px 12px; border-radius: 8px; }
.summary .badge { margin-left: auto; }

.detail { display: grid; gap: 8px; padding: 0 12px 12px; }
figure { margin: 0; }
figure svg { display: block; width: 100%; aspect-ratio: 4; border-radius: 6px; background: var(--sunken); }
figcaption { margin-top: 6px; font-variant-numeric: tabular-nums; }
