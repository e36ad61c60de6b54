#stage {
  display: grid;
  grid-template-columns: minmax(0, 1fr);
  gap: 0.9rem;
  padding: 1.25rem;
  border-radius: 1.25rem;
  background: radial-gradient(circle at 50% 38%, #4a2118, #21120f 70%);
  color: var(--skin);
  text-align: center;
}

h2 { font-size: 1.75rem; overflow-wrap: anywhere; }
header p { color: var(--muted-foreground); }

#drum {
  position: relative;
  display: block;
  justify-self: center;
  width: min(100%, max(15rem, 44vh));
  height: auto;
  padding: 0;
  border-radius: 50%;
  touch-action: manipulation;
  user-select: none;
  -webkit-user-select: none;
  -webkit-tap-highlight-color: transparent;
}

#drum.busy { touch-action: none; }
#drum.dimmed { --ring-opacity: 0.15; }

.ripple {
  position: absolute;
  inset: 18.5%;
  border-radius: 50%;
  background: radial-gradient(closest-side, transparent 55%, #b5763080);
  opacity: 0;
  pointer-events: none;
  animation: ripple 0.25s ease-out;
}

@keyframes ripple { from { opacity: 1; scale: 0.55; } }

.buttons { display: flex; gap: 0.5rem; }
.buttons button { min-height: 2.75rem; padding-inline: min(0.8rem, 2vw); }
.buttons .primary { flex: 1; border-color: transparent; background: var(--short-beat); color: var(--ink); font-weight: 700; }
.buttons .primary:enabled:hover { background: #f3c268; }

/* This keeps its height, so that the page doesn't shift under a tapping finger. */
#prompt { min-height: 3em; line-height: 1.5; text-wrap: balance; }

footer { display: grid; gap: 0.35rem; color: var(--muted-foreground); font-size: 0.85rem; }
