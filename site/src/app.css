.page { display: flex; flex-direction: column; min-height: 100dvh; }

main { flex: 1; padding: 1.1rem var(--gutter) 2rem; }

.masthead {
  display: flex;
  flex-wrap: wrap;
  align-items: center;
  justify-content: space-between;
  gap: 0.5rem 1.5rem;
  padding: 0.7rem var(--gutter);
  background: var(--night);
  color: white;
}

h1 { display: flex; align-items: center; gap: 0.6rem; margin: 0; font-size: 1.25rem; }
h1 svg { flex: none; width: 2.4rem; fill: none; stroke: var(--vest); stroke-width: 3; }
