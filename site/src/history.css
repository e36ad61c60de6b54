header { display: flex; flex-wrap: wrap; align-items: center; justify-content: space-between; gap: 0.5rem; }

#history :global(:is(th, td)) { min-width: 0; padding-inline: 0.3rem; background: var(--card); font-size: 0.9rem; white-space: normal; }
