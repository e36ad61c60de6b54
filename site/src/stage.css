#stage {
  display: grid;
  grid-template-columns: minmax(0, 1fr);
  gap: 0.9rem;
  padding: 1.25rem;
  border-radius: 1.25rem;
  background: radial-gradient(circle at 50% 38%, #4a2118, #21120f 70%);
  color: var(--skin);
  text-align: center;
}

h2 { font-size: 1.75rem; overflow-wrap: anywhere; }
header p { color: var(--muted-foreground); }
