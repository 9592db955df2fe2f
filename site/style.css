@import "stet/look";

@palette { color: #0b6b62; gray: warm }

/* Many blind runners have some sight, so the text is large, and the contrast and focus ring strong. */
:root {
  --font-size: 1rem;
  --radius: 0.7rem;
  --muted-foreground: light-dark(#4f4a45, #c9c4bd);
  --worse: light-dark(#9a3000, #ffb68a);
  --better: light-dark(#0a5f34, #8fe3b0);
  --night: #0d2b2a;
  --vest: #ffd83d;
  --gutter: max(min(1.25rem, 3vw), 50vw - 41rem);

  /* The focus mustn't end up behind the bar of announcements. */
  scroll-padding-bottom: 28dvh;
}

body { background: light-dark(#f6f3ec, #121514); }

:focus-visible { outline: 3px solid var(--foreground); outline-offset: 2px; }

h2 { font-size: 1.5rem; }
h3 { font-size: 1.15rem; }

.card { padding: 1rem; }

.screen-header {
  display: flex;
  flex-wrap: wrap;
  align-items: center;
  justify-content: space-between;
  gap: 0.75rem;
}

.button-grid { display: grid; grid-template-columns: repeat(auto-fit, minmax(9rem, 1fr)); gap: 0.35rem; }

.problem, .all-clear { display: flex; gap: 0.35rem; font-size: 0.9rem; font-weight: 600; line-height: 1.35; }
.problem svg, .all-clear svg { flex: none; margin-top: 0.1em; }
.problem { color: var(--worse); }
.all-clear { color: var(--better); }

/* Each guide has a color, which is always shown with their name. */
.tint-0 { --tint: light-dark(#ffd9a0, #6b4410); }
.tint-1 { --tint: light-dark(#b9dcff, #1d4a77); }
.tint-2 { --tint: light-dark(#f7c6e0, #71305a); }
.tint-3 { --tint: light-dark(#c5e8ae, #33591f); }
.tint-4 { --tint: light-dark(#d9ccff, #4a3a85); }
.tint-5 { --tint: light-dark(#aee9e3, #135a54); }

/* A button needs an edge to be found with low vision. */
button:not(.primary, .link, [role="tab"]), a.button { border: 1px solid var(--input); }

.dark button:not([role="tab"], .skip) { background: rgb(255 255 255 / 10%); }

dialog { width: 40rem; }

.pairs {
  display: grid;
  grid-template-columns: repeat(auto-fit, minmax(min(14rem, 100%), 1fr));
  align-items: start;
  gap: 0.9rem 1rem;
}

.cards {
  display: grid;
  grid-template-columns: repeat(auto-fill, minmax(min(var(--card-width, 24rem), 100%), 1fr));
  align-items: start;
  gap: 1rem;
  overflow-wrap: anywhere;
}
