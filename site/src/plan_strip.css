#plan { display: grid; grid-template-columns: repeat(3, 1fr); gap: 0.5rem; margin: 0; }
#plan div { display: block; padding: 0.35rem; border-radius: var(--radius); background: #ffffff0d; }
#plan #sounds-part { display: flex; grid-column: 1 / -1; align-items: baseline; justify-content: center; gap: 0.5rem; }
dt { color: var(--muted-foreground); font-size: 0.8rem; font-weight: 400; }
dd { margin: 0; font-weight: 600; }
.helping dd { color: var(--short-beat); }
select { width: auto; height: auto; min-height: 0; padding-block: 0; border: 0; background-color: transparent; box-shadow: none; color: inherit; font: inherit; }
option { background: var(--ink); color: var(--skin); }

#two-hands { display: flex; align-items: center; justify-content: center; gap: 0.6rem; min-height: 2.75rem; border-radius: var(--radius); background: #ffffff0d; font-weight: 600; }
