.stats div { padding-top: 0; border: 0; }

.link { white-space: nowrap; }
.distance { display: flex; align-items: center; gap: 0.5rem; }
.distance strong { min-width: 4.2rem; }
.track { position: relative; width: min(22vw, 20rem); height: 1.1rem; }
.bar { position: absolute; inset-block: 0; left: 0; border-radius: 0.25rem; background: var(--primary-text); }
.bar.over { background: var(--worse); }
.mark { position: absolute; inset-block: -0.25rem; border-left: 2px solid var(--foreground); }
