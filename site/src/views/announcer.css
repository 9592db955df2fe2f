.announcer {
  position: sticky;
  bottom: 0;
  display: flex;
  align-items: center;
  gap: 0.5rem;
  padding: 0.6rem var(--gutter);
  border-top: 3px solid var(--vest);
  background: var(--night);
  color: white;
}

.sentences {
  flex: 1;
  max-height: 22dvh;
  margin: 0;
  padding: 0;
  overflow-y: auto;
}

li { display: inline; margin-right: 0.8rem; }
li :global(svg) { display: inline; margin-right: 0.3rem; vertical-align: -0.15em; }
.tone-worse { color: var(--vest); }
.tone-better { color: #8fe3b0; }

@media (width < 40rem) {
  .announcer { font-size: 0.9rem; }
  button { padding-inline: 0.5rem; }
}

@media print {
  .announcer { display: none; }
}
