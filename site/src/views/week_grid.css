.week {
  container-type: inline-size;
  border: 1px solid var(--border);
  border-radius: var(--radius);
  background: var(--card);
  overflow: clip;
}

.day {
  display: grid;
  grid-template-columns: 7.5rem minmax(0, 5fr) minmax(0, 6fr);
  column-gap: 0.5rem;
  padding-left: 1rem;
  border-top: 1px solid var(--border);
}

.heading {
  border-top: 0;
  color: var(--muted-foreground);
  font-size: 0.8rem;
  line-height: 2rem;
}

.current { background: color-mix(in srgb, var(--primary) 10%, var(--card)); }
.current .entry { border-color: var(--primary-text); }

.date { display: grid; align-content: center; padding-block: 0.4rem; line-height: 1.3; }
.date span { color: var(--muted-foreground); font-size: 0.85rem; }
.date .today { color: var(--primary-text); font-weight: 700; }

.entry {
  display: grid;
  align-content: center;
  margin-block: 0.25rem;
  padding: 0.3rem 0.5rem;
  border: 2px solid transparent;
  border-radius: 0.5rem;
  cursor: pointer;
  overflow-wrap: anywhere;
}

.entry:hover { border-color: var(--input); }
.entry:focus-visible, .guides:focus-visible { outline-offset: -3px; }

.summary { padding-left: 0.65rem; border-left: 4px solid var(--border); line-height: 1.35; }
.summary.key { border-color: var(--primary-text); }
.title { display: flex; flex-wrap: wrap; align-items: center; column-gap: 0.5rem; }
.detail { color: var(--muted-foreground); font-size: 0.9rem; }

.hint { color: var(--muted-foreground); font-size: 0.88rem; }

@container (width < 40rem) {
  .day { grid-template-columns: minmax(0, 1fr); padding-inline: 0.6rem; }
  .date { display: flex; align-items: baseline; gap: 0.5rem; padding-bottom: 0; }

  /* The first two headings are kept for screen readers. */
  .heading > :not(:last-child) { position: absolute; clip-path: inset(50%); }
}

@media (forced-colors: active) {
  .entry { border-color: Canvas; }
  .current .entry { border-color: Highlight; }
}
