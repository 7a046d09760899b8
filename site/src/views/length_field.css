.length { flex: 2; margin: 0; padding-block: 8px; }
