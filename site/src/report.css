#report { display: grid; grid-template-columns: minmax(0, 1fr); gap: 1rem; }

#verdict { --tone: var(--late); background: color-mix(in srgb, var(--tone) 6%, var(--card)); }
#verdict.clean { --tone: var(--on-time); }
#verdict h2 { color: var(--tone); }

.finding { display: flex; flex-wrap: wrap; align-items: center; gap: 0.25rem 0.75rem; }
.finding h2 { overflow-wrap: anywhere; }
.finding p { flex-basis: 100%; }

footer { display: flex; flex-wrap: wrap; align-items: center; gap: 0.5rem; padding-top: 0.6rem; border-top: 1px solid var(--border); }
#next { flex: 1 1 14rem; }
