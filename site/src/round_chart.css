figcaption h3 { margin-inline-end: auto; }

.bar { display: grid; grid-template-columns: calc(3.75rem + 12%) 1fr; align-items: center; min-height: 1.3rem; padding-inline: 0.4rem 0.9rem; }
.bar small { color: var(--muted-foreground); font-size: 0.75rem; line-height: 1; }
.bar.silent { background: var(--muted); }
.bar.silent + .silent { border-top: 1px solid var(--card); }
.bar.current { border-radius: 4px; box-shadow: inset 0 0 0 2px var(--short-beat); }

.track { display: flex; height: 100%; }
.group { --color: var(--short-beat); box-sizing: border-box; border-left: 1px solid color-mix(in srgb, var(--foreground) 35%, transparent); }
.group.long { --color: var(--long-beat); }
.bar:not(.silent) .group { padding-block: 2px; background: color-mix(in srgb, var(--color) 22%, transparent) content-box; }

/* The lanes lie over the groups, and a row grows to hold them. */
.lanes { display: grid; flex: none; align-content: center; width: 100%; margin-left: -100%; padding-block: 3px; }
.lane { position: relative; height: 12px; }

.on_time { color: var(--on-time); }
.early { color: var(--early); }
.late { color: var(--late); }
.extra, .missed { color: var(--muted-foreground); }

.dot { box-sizing: border-box; width: 11px; height: 11px; border-radius: 50%; background: currentColor; }
.dot.extra { border: 2px solid; background: none; }
.dot.missed { border-radius: 0; color: var(--foreground); clip-path: polygon(15% 0, 50% 35%, 85% 0, 100% 15%, 65% 50%, 100% 85%, 85% 100%, 50% 65%, 15% 100%, 0 85%, 35% 50%, 0 15%); }

/* A low stroke points down and a high one up. An extra one is hollow, and a wrong one is boxed. */
.dot:is(.low, .high) { border-radius: 0; scale: 1.15; clip-path: polygon(50% 0, 100% 100%, 0 100%); }
.dot.low { rotate: 180deg; }
.dot.extra:is(.low, .high) { border: 0; background: currentColor; clip-path: polygon(evenodd, 50% 0, 100% 100%, 0 100%, 50% 0, 50% 36%, 26% 85%, 74% 85%, 50% 36%); }
.wrong-stroke { box-sizing: border-box; width: 19px; height: 19px; border: 2px solid var(--foreground); border-radius: 4px; background: var(--card); }
.track .wrong-stroke { position: absolute; top: 50%; translate: -9px -50%; }
.legend .wrong-stroke { width: 14px; height: 14px; }

@media (max-width: 30rem) {
  .track .wrong-stroke { width: 15px; border-width: 1px; translate: -7px -50%; }
}

.track .dot { position: absolute; z-index: 1; top: 50%; translate: -5px -50%; }
.whisker { position: absolute; top: calc(50% - 1px); height: 2px; background: currentColor; }

.landings { margin: 0; padding: 0; font-size: 0.9rem; list-style: none; }

.legend { display: flex; flex-wrap: wrap; justify-content: center; gap: 0.25rem 1rem; color: var(--muted-foreground); font-size: 0.8rem; }
.legend > span { display: flex; align-items: center; gap: 0.3rem; }
