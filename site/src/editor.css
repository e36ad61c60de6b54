.meter-fields { display: grid; grid-template-columns: minmax(0, 4fr) minmax(0, 3fr); align-items: center; gap: 1.25rem; }

.no-drum {
  display: grid;
  place-items: center;
  aspect-ratio: 1;
  padding: 12%;
  border: 2px dashed var(--border);
  border-radius: 50%;
  color: var(--muted-foreground);
  font-size: 0.85rem;
  text-align: center;
}

#part { display: flex; flex-flow: row wrap; gap: 0.5rem 0.25rem; margin: 0; padding: 0; border: 0; }
.strokes { display: grid; gap: 2px; width: 3rem; text-align: center; }
.strokes small { color: var(--muted-foreground); }
.strokes button { min-width: 0; padding-inline: 0; color: var(--muted-foreground); font-weight: 400; }
.strokes button[aria-pressed="true"] { border-color: var(--ink); background: var(--short-beat); color: var(--ink); font-weight: 700; }

#problem { min-height: 1.5em; color: var(--primary-text); }
footer .danger { margin-inline-end: auto; }
