.letter {
  padding: 0.8rem 1rem;
  border-radius: 1rem 1rem 1rem 0.2rem;
  background: color-mix(in srgb, var(--primary) 10%, var(--card));
  line-height: 1.4;
  white-space: pre-wrap;
}

.row { --gap: 0.35rem; }
.row > :global(*) { padding-inline: 0.6rem; }
