.dance {
  display: grid;
  grid-template-columns: minmax(0, 1fr);
  gap: 0.15rem;
  width: 100%;
  padding: 0.5rem 0.75rem 0.7rem;
  border-radius: var(--radius);
  text-align: start;
  white-space: normal;
  overflow-wrap: anywhere;
}

.dance:hover { background: var(--muted); }
.dance[aria-pressed="true"] { background: var(--card); box-shadow: inset 0 0 0 2px var(--long-beat); }
.dance strong { font: 700 1.1rem var(--font-heading); }
.dance small { color: var(--muted-foreground); }

.stitches { display: flex; gap: 3px; }
.stitches span { flex: 0 1 1.1rem; height: 6px; border-radius: 3px; background: var(--short-beat); }
.stitches .long { flex-basis: 1.65rem; background: var(--long-beat); }
