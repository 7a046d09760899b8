.selected { background: color-mix(in srgb, var(--mask) 18%, transparent); }

.pick {
  flex: 1;
  min-height: 0;
  padding: 0;
  line-height: inherit;
  white-space: normal;
}

.clip { background: color-mix(in srgb, var(--mask) 50%, var(--sunken)); }

/* An end is held from outside the bar, where a keyframe on the same frame isn't in the way. */
.trim { position: absolute; inset-block: calc(50% - 8px); width: 14px; cursor: ew-resize; }
.first { border-right: 3px solid var(--mask); translate: -100%; }
.last { border-left: 3px solid var(--mask); }
