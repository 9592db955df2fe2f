.page { display: flex; flex-direction: column; min-height: 100dvh; }

main { flex: 1; padding: 1.1rem var(--gutter) 2rem; }

.masthead {
  display: flex;
  flex-wrap: wrap;
  align-items: center;
  justify-content: space-between;
  gap: 0.5rem 1.5rem;
  padding: 0.7rem var(--gutter);
  background: var(--night);
  color: white;
}

h1 { display: flex; align-items: center; gap: 0.6rem; margin: 0; font-size: 1.25rem; }
h1 svg { flex: none; width: 2.4rem; fill: none; stroke: var(--vest); stroke-width: 3; }

.masthead :global([role="tablist"]) { flex: 1 1 auto; flex-wrap: wrap; gap: 0.25rem; overflow: visible; border: 0; box-shadow: none; }

.masthead :global([role="tab"]) {
  padding: 0.4rem min(0.9rem, 2.2vw);
  border: 0;
  border-radius: 2rem;
  box-shadow: none;
  color: white;
}

.masthead :global([role="tab"][aria-selected="true"]) {
  background: var(--vest);
  color: var(--night);
  font-weight: 700;
}

.count { padding-inline: 0.45rem; border-radius: 1rem; background: white; color: var(--night); font-weight: 700; }

.skip { position: absolute; z-index: 1; background: var(--vest); color: var(--night); }
.skip:not(:focus) { clip-path: inset(50%); }
