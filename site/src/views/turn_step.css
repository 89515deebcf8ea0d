.turn {
  display: grid;
  grid-template-columns: clamp(6rem, 30%, 8rem) minmax(0, 1fr);
  align-items: center;
  gap: 1rem;
  padding: 0.5rem 1rem 0.5rem 0.5rem;
  border-radius: var(--radius);
  background: var(--paper);
}

.turn .stack { --gap: 0.3rem; }
.way { margin-bottom: 0.3rem; }
.way span { white-space: nowrap; }
.ends { display: flex; justify-content: space-between; }

.forecast { display: grid; gap: 0.6rem; }
.forecast h2 { color: var(--muted-foreground); font: 500 0.85rem var(--font-sans); letter-spacing: 0; }

.shift { display: grid; grid-template-columns: 1fr auto; gap: 0.25rem 0.75rem; font-size: 0.95rem; }
.shift b { overflow-wrap: anywhere; }
.shift > :global(:last-child) { grid-column: 1 / -1; }
