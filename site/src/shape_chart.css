.shape { display: grid; grid-template-columns: 5rem minmax(0, 1fr); align-items: center; }
.shape small { color: var(--muted-foreground); }

.lengths { display: flex; color: var(--ink); font-size: 0.85rem; font-weight: 600; line-height: 1.7rem; text-align: center; }
.lengths.crowded { font-size: 0.65rem; }
.lengths div { overflow: hidden; border-radius: 6px; background: var(--short-beat); box-shadow: inset 0 0 0 1px var(--card); white-space: nowrap; }
.lengths .long { background: color-mix(in srgb, var(--long-beat) 88%, black); color: white; }
