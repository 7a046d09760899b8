.summary { flex: 1; width: auto; padding: 2px 4px; }
.summary[aria-expanded="true"] { color: var(--mask); }

.detail {
  padding-top: 6px;
  border: 1px solid color-mix(in srgb, var(--mask) 55%, transparent);
  border-radius: 8px;
  background: var(--card);
}

.mark { display: flex; }
