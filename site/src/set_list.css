#set-list { display: grid; grid-template-columns: minmax(0, 1fr); gap: 0.75rem; }

#set-list :global(li) { gap: 0; padding: 0 0 0 0.15rem; border-radius: 0.75rem; }
#set-list :global(li:has(.dance[aria-pressed="true"])) { border-color: var(--long-beat); box-shadow: 0 0 0 1px var(--long-beat); }

.entry { position: relative; flex: 1; min-width: 0; }
.entry .icon { position: absolute; top: 0.35rem; right: 0.35rem; color: var(--muted-foreground); }

.dance {
  display: grid;
  grid-template-columns: minmax(0, 1fr);
  gap: 0.15rem;
  width: 100%;
  padding: 0.5rem 2.2rem 0.7rem 0.25rem;
  background: none;
  border-radius: var(--radius);
  text-align: start;
  white-space: normal;
  overflow-wrap: anywhere;
}

.dance:hover strong { color: var(--primary-text); }
.dance strong { font: 700 1.1rem var(--font-heading); }
.dance .badge { justify-self: start; margin-top: 0.3rem; }
.dance small { color: var(--muted-foreground); }

.stitches { display: flex; gap: 3px; }
.stitches span { flex: 0 1 1.1rem; height: 6px; border-radius: 3px; background: var(--short-beat); }
.stitches .long { flex-basis: 1.65rem; background: var(--long-beat); }
