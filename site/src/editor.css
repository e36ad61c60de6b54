.meter-fields { display: grid; grid-template-columns: minmax(0, 4fr) minmax(0, 3fr); align-items: center; gap: 1.25rem; }

.no-drum {
  display: grid;
  place-items: center;
  aspect-ratio: 1;
  padding: 12%;
  border: 2px dashed var(--border);
  border-radius: 50%;
  color: var(--muted-foreground);
  font-size: 0.85rem;
  text-align: center;
}

#problem { min-height: 1.5em; color: var(--primary-text); }
footer .danger { margin-inline-end: auto; }
