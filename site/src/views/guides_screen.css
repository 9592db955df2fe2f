.cards { --card-width: 19rem; align-items: stretch; }

article { display: flex; flex-direction: column; overflow: clip; }
article .row { margin-top: auto; }

h3 { margin: -1rem -1rem 0; padding: 0.7rem 1rem; background: var(--tint); outline-offset: -6px; }

dl { display: block; }
dt { color: var(--muted-foreground); font-size: 0.85rem; font-weight: 700; }
dd { margin: 0; font-size: 0.95rem; }
dd + dt { margin-top: 0.6rem; }
