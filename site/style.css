@import "stet/look";

@palette { color: #7c8cff; gray: cool }

:root {
  --font-size: 14px;
  --sunken: #090b12;
  --leak: #ff5468;
  --safe: #43d19e;
  --mask: #8f9dff;
  --private: #ffc53d;
}

.app {
  display: grid;
  grid-template: auto minmax(0, 1fr) / minmax(0, 1fr) 360px;
  height: 100dvh;
  min-height: 560px;
}

.app > main {
  display: grid;
  grid-area: 2 / 1;
  grid-template: minmax(0, 1fr) auto auto / minmax(0, 1fr);
}

@media (width < 900px) {
  .app, .app > main { display: block; height: auto; }
}
