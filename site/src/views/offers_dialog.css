.offers { display: grid; gap: 0.5rem; padding: 0; list-style: none; }
.offers li { margin: 0; }

.choice {
  display: grid;
  justify-content: stretch;
  gap: 0.1rem;
  width: 100%;
  padding: 0.65rem 0.9rem;
  border-radius: var(--radius);
  text-align: start;
}

.choice:hover, .choice:focus { background: color-mix(in srgb, var(--primary) 10%, var(--card)); }
.choice strong { color: var(--primary-text); }
.choice span { font-size: 0.92rem; }
