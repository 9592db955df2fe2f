small { display: block; margin-top: 0.2rem; }
.mistake { color: var(--worse); font-weight: 600; }
