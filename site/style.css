@import "stet/look";

@palette { color: #7c8cff; gray: cool }

:root {
  --font-size: 14px;
  --sunken: #090b12;
  --leak: #ff5468;
  --safe: #43d19e;
  --mask: #8f9dff;
  --private: #ffc53d;
}

.app {
  display: grid;
  grid-template: auto minmax(0, 1fr) / minmax(0, 1fr) 360px;
  height: 100dvh;
  min-height: 560px;
}

.app > main {
  display: grid;
  grid-area: 2 / 1;
  grid-template: minmax(0, 1fr) auto auto / minmax(0, 1fr);
}

/* The sidebar's panels share these. Each has a list of cards, of which one may be open. */
.intro { display: flex; align-items: center; gap: 16px; }
.intro p { flex: 1; margin: 0; }

.cards {
  --tone: var(--mask);
  display: flex;
  flex-direction: column;
  gap: 6px;
  margin: 0;
  padding: 0;
  list-style: none;
  outline: none;
}

.cards > li { border: 1px solid var(--border); border-radius: 8px; background: var(--card); }
.cards > .open { border-color: color-mix(in srgb, var(--tone) 55%, transparent); }

.summary {
  display: flex;
  align-items: center;
  gap: 8px;
  width: 100%;
  padding: 9px 12px;
  border-radius: 8px;
  overflow-wrap: anywhere;
}

.summary > :last-child { flex: none; margin-left: auto; }

.detail { display: grid; gap: 10px; padding: 0 12px 12px; }
.detail h3, .detail p { margin: 0; font-size: inherit; }
.fields { display: flex; align-items: end; gap: 8px; }
.fields label { flex: 1; min-width: 0; color: var(--muted-foreground); }
.fields input { width: 100%; min-width: 0; padding-inline: 8px 2px; color: var(--foreground); }
.keyframes [aria-pressed="true"] { color: var(--mask); }
.keyframes { display: flex; flex-wrap: wrap; gap: 4px; }

/* A card that's opened from the stage or the timeline stays in sight, however long the list is. */
@media (width >= 900px) and (height >= 700px) {
  .cards > .open { position: sticky; bottom: 0; box-shadow: 0 0 0 6px var(--background); }
}

@media (width < 900px) {
  .app, .app > main { display: block; height: auto; }

  /* A swipe on the picture draws, and one on the timeline may only scroll its lanes. At this height,
     either leaves 44 pixels above or below it to scroll the page by, wherever the page is. */
  .app { --tallest-part: calc(100svh - 2 * 44px); }
}
