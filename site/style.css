@import "stet/look";

@palette { color: #b3301f; gray: warm }

/* The colors are those of a Pirot kilim and a goatskin drum. */
:root {
  --font-heading: "Iowan Old Style", "Palatino Linotype", Palatino, Georgia, serif;
  --font-size: 15px;
  --short-beat: #e5ab45;
  --long-beat: #d9513a;
  --skin: #f6e8cd;
  --ink: #2a1712;
  --on-time: light-dark(#23794f, #63c795);
  --early: light-dark(#1f66c1, #79b4ff);
  --late: light-dark(#c2341d, #ff8a70);
}

html, body { background: light-dark(#faf4e8, #161110); }
h2 { font-family: var(--font-heading); font-size: 1.4rem; font-weight: 700; }
h1, h2, h3, p, figure { margin: 0; }

.page::before {
  content: "";
  display: block;
  height: 14px;
  background: conic-gradient(from 135deg at 50% 30%, var(--short-beat) 90deg, #9c2418 0) 0 0 / 20px 14px;
}

.masthead, main { max-width: 86rem; margin-inline: auto; padding-inline: 1.5rem; }
.masthead { display: flex; flex-wrap: wrap; align-items: baseline; gap: 0 1rem; padding-block: 0.9rem; }
.masthead h1 { color: var(--primary-text); font-size: 2rem; }
.masthead p { color: var(--muted-foreground); }
.masthead a { display: none; }

main {
  display: grid;
  grid-template-columns: 13.5rem 25rem minmax(0, 1fr);
  align-items: start;
  gap: 1.75rem;
  padding-bottom: 3rem;
}

.panel {
  display: grid;
  grid-template-columns: minmax(0, 1fr);
  gap: 0.6rem;
  padding: 1rem 1.25rem;
  border: 1px solid var(--border);
  border-radius: 1rem;
  background: var(--card);
}

figcaption { display: flex; flex-wrap: wrap; align-items: baseline; justify-content: space-between; gap: 0 1rem; margin: 0; }
.panel h3 { color: var(--foreground); font-size: 1rem; }

@media (max-width: 72rem) {
  main { grid-template-columns: 23rem minmax(0, 1fr); }
  #set-list { order: 1; }
  .masthead a { display: inline; }
}

@media (max-width: 52rem) {
  .masthead, main { padding-inline: 0.75rem; }
  main { grid-template-columns: minmax(0, 1fr); }
}
