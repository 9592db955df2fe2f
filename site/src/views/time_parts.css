.away { display: flex; align-items: center; justify-content: space-between; gap: 0.5rem; color: var(--worse); }
.away button { flex: none; }
