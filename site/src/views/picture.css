.sky { fill: #3d4f86; }
.sun { fill: #f2c9a0; }
.far-hills { fill: #2f3d6e; }
.near-hills { fill: #232e57; }

.window {
  --paper: #fff;
  --bar: #e3e7ef;
  --title: #2a3142;
  --ink: #1c2230;
  --faint: #636c80;
  --well: #f0f2f7;
}

.look-chat { --paper: #f4fbf8; --bar: #1c7a63; --title: #fff; --well: #dff1ea; }
.look-notice { --paper: #f6f4ff; --bar: #5b4bc4; --title: #fff; --well: #e7e3fb; }

.look-terminal {
  --paper: #1b2029;
  --bar: #343c4b;
  --title: #dde3ee;
  --ink: #b6f0c8;
  --faint: #94a0b5;
  --well: #252c38;
}

.shadow { fill: #0004; }
.paper { fill: var(--paper); }
.title-bar { fill: var(--bar); }
.dot { fill: var(--title); opacity: 0.3; }
.thumb { fill: var(--faint); opacity: 0.4; }
.caption { overflow: hidden; padding-right: 6px; text-overflow: ellipsis; white-space: nowrap; }
.title { color: var(--title); font-size: 14px; font-weight: 600; }
.label { color: var(--faint); font-size: 14px; }
.heading { color: var(--ink); font-size: 17px; font-weight: 700; }
.field { fill: var(--well); }
.value { fill: var(--ink); font: 15px ui-monospace, Menlo, Consolas, monospace; }
.value text { white-space: pre; }

/* Smoothing would draw a seam between two masks that meet exactly. */
.mask, .field, .paper, .exposed { shape-rendering: crispEdges; }
.mask { fill: #000; }

/* Without smoothing, a leak that's thinner than a pixel of the display could be rounded away. */
.piece .field { shape-rendering: auto; }

.x-ray .private { fill: color-mix(in srgb, var(--private) 35%, var(--paper)); }

.x-ray .mask {
  fill: #1c2780;
  fill-opacity: 0.72;
  stroke: var(--mask);
  vector-effect: non-scaling-stroke;
}

.exposed { fill: #ff1f4b; fill-opacity: 0.45; }
.ring { fill: none; stroke: var(--leak); stroke-width: 2; vector-effect: non-scaling-stroke; }
