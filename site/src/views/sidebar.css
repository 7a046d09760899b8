aside {
  display: flex;
  flex-direction: column;
  grid-area: 2 / 2;
  border-left: 1px solid var(--border);
}

.unreadable { margin: 0; border-radius: 0; }

.verdict {
  --tone: var(--muted-foreground);
  display: flex;
  align-items: center;
  gap: 12px;
  padding: 12px 16px;
  background: color-mix(in srgb, var(--tone) 13%, transparent);
}

.verdict.leaking { --tone: var(--leak); }
.verdict.safe { --tone: var(--safe); }
.verdict :global(svg) { width: 32px; height: 32px; color: var(--tone); }
.verdict h2 { margin: 0; font-size: 18px; }
.verdict p { margin: 0; opacity: 0.8; }

.tabs { flex: none; padding-inline: 16px; }

.panel {
  display: grid;
  flex: 1;
  grid: auto-flow max-content / minmax(0, 1fr);
  gap: 14px;
  margin: 0;
  padding: 14px 16px;
  overflow-y: auto;
}
