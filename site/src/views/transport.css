.transport {
  display: flex;
  flex-wrap: wrap;
  align-items: center;
  gap: 4px;
  padding: 6px 12px;
  border-block: 1px solid var(--border);
}

.clock {
  display: flex;
  flex: 1;
  gap: 10px;
  margin: 0 8px;
  font-variant-numeric: tabular-nums;
  white-space: nowrap;
}

@media (width < 480px) {
  .transport { gap: 0; padding-inline: 8px; }
  .clock .muted { display: none; }
}
