.keyed { justify-content: space-between; gap: 0.3rem; padding-inline: 0.55rem; font-size: 0.88rem; }
.primary :global(kbd) { color: inherit; background: none; }
