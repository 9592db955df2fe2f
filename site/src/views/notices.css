.welcome, footer {
  display: flex;
  flex-wrap: wrap;
  align-items: center;
  justify-content: space-between;
  gap: 0.5rem 1rem;
}

.welcome {
  margin-bottom: 1rem;
  padding: 0.55rem 1rem;
  border-radius: var(--radius);
  background: light-dark(#fff0b3, #3a3310);
}

.welcome p { margin: 0; }
.welcome button { background: var(--card); }

footer { padding: 1rem var(--gutter); border-top: 1px solid var(--border); }
footer h2 { margin: 0; font-size: 1rem; }
