header {
  display: flex;
  flex-wrap: wrap;
  grid-column: 1 / -1;
  align-items: center;
  gap: 8px 16px;
  padding: 8px 16px;
  border-bottom: 1px solid var(--border);
}

h1 { margin: 0; font-size: 16px; white-space: nowrap; }
mark { padding: 3px 7px; border-radius: 2px; background: #fff; color: #000; }
.sample { display: grid; padding-block: 6px; }
.tools { display: flex; align-items: center; gap: 4px; margin-left: auto; }

@media (width < 900px) {
  header { gap: 6px 8px; padding-inline: 10px; }
  .long { display: none; }
}
