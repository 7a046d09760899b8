.selected { background: color-mix(in srgb, var(--mask) 18%, transparent); }

.pick {
  flex: 1;
  min-height: 0;
  padding: 0;
  line-height: inherit;
  white-space: normal;
}

.clip { background: color-mix(in srgb, var(--mask) 50%, var(--sunken)); }

/* An end is held from outside the bar, where a keyframe on the same frame isn't in the way. */
.trim { position: absolute; inset-block: calc(50% - 8px); width: 14px; cursor: ew-resize; }
.first { border-right: 3px solid var(--mask); translate: -100%; }
.last { border-left: 3px solid var(--mask); }

/* A mark is an arrow that's taller than a keyframe, so both can be seen on one frame. */
.mark {
  position: absolute;
  inset-block: calc(50% - 11px);
  width: 18px;
  min-height: 0;
  padding: 0;
  border-radius: 0;
  background: var(--private);
  clip-path: polygon(50% 0, 100% 35%, 60% 35%, 60% 100%, 40% 100%, 40% 35%, 0 35%);
  translate: -50%;
}
