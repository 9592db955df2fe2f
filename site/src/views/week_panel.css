ul { display: grid; gap: 0.3rem; padding: 0; }
