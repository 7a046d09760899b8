.rows { outline: none; }

.entry {
  display: grid;
  flex: 1;
  grid-template-columns: minmax(0, 1fr) auto auto;
  align-items: center;
  gap: 4px;
  min-width: 0;
}

.entry > input { width: 100%; min-width: 0; padding-inline: 8px; }
.entry > input:not(.label), .entry > label { grid-column: span 2; }
.entry > label { padding-inline: 6px; }
.label { font-weight: 600; }
