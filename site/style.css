@import "stet/look";

/* The color of copper pipe. */
@palette { color: #b4491d; gray: warm }

:root {
  --font-size: 16px;
  --font-heading: "Iowan Old Style", "Palatino Linotype", Palatino, Georgia, "Liberation Serif", serif;
  --radius: 8px;
  --panel-radius: 14px;
  --paper: light-dark(#f7f2ea, #171412);
  --brass: #d6a542;
  --short: light-dark(#3f7fd0, #6eafeb);
  --fair: light-dark(#3f9a6b, #5cc08c);
  --greedy: #ec7a2c;
}

html, body { background: var(--paper); }

.page {
  max-width: 80rem;
  margin-inline: auto;
  padding: 0 clamp(0.75rem, 3vw, 2rem) 3rem;
}

.masthead {
  display: flex;
  flex-wrap: wrap;
  align-items: center;
  justify-content: space-between;
  gap: 0.25rem 1rem;
  padding-block: clamp(0.6rem, 2vw, 1.1rem);
}

.masthead .name {
  display: flex;
  align-items: center;
  gap: 0.5rem;
  color: inherit;
  font: 700 1.25rem var(--font-heading);
  text-decoration: none;
}

.masthead .name svg { color: var(--primary-text); }

@media print {
  html, body { background: none; }
  .screen-only, .masthead { display: none !important; }
}

/* The house is on one side, and a panel with what to do next is on the other. */
.two-sides {
  display: grid;
  grid-template-columns: minmax(0, 1fr) 29rem;
  grid-template-rows: auto 1fr;
  align-items: start;
  gap: 1.5rem 1.75rem;
}

.panel {
  grid-area: 1 / 2 / span 2;
  display: grid;
  grid-template-columns: minmax(0, 1fr);
  gap: 1rem;
  padding: clamp(0.9rem, 3vw, 1.5rem);
  border: 1px solid var(--border);
  border-radius: var(--panel-radius);
  background: var(--card);
}

.panel > p { margin: 0; }

.panel > footer {
  --gap: 0.1rem;
  margin: 0 -0.5rem -0.5rem;
  padding-top: 0.5rem;
  border-top: 1px solid var(--border);
}

.panel > footer button { padding-inline: 0.5rem; font-size: 0.88rem; }
.panel > footer:empty { display: none; }

@media (max-width: 60rem) {
  .two-sides { grid-template: none / minmax(0, 1fr); gap: 1rem; }
  .panel { grid-area: auto; }
}

@media print {
  .two-sides { display: block; }
  .panel { max-width: 15cm; border: 1.5px dashed #888; }
}
