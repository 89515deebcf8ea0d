@import "stet/look";

/* The color of copper pipe. */
@palette { color: #b4491d; gray: warm }

:root {
  --font-size: 16px;
  --font-heading: "Iowan Old Style", "Palatino Linotype", Palatino, Georgia, "Liberation Serif", serif;
  --radius: 8px;
  --panel-radius: 14px;
  --paper: light-dark(#f7f2ea, #171412);
  --brass: #d6a542;
  --short: light-dark(#3f7fd0, #6eafeb);
  --fair: light-dark(#3f9a6b, #5cc08c);
  --greedy: #ec7a2c;
}

html, body { background: var(--paper); }

.page {
  max-width: 80rem;
  margin-inline: auto;
  padding: 0 clamp(0.75rem, 3vw, 2rem) 3rem;
}

.masthead {
  display: flex;
  flex-wrap: wrap;
  align-items: center;
  justify-content: space-between;
  gap: 0.25rem 1rem;
  padding-block: clamp(0.6rem, 2vw, 1.1rem);
}

.masthead .name {
  display: flex;
  align-items: center;
  gap: 0.5rem;
  color: inherit;
  font: 700 1.25rem var(--font-heading);
  text-decoration: none;
}

.masthead .name svg { color: var(--primary-text); }

@media print {
  html, body { background: none; }
  .screen-only, .masthead { display: none !important; }
}
