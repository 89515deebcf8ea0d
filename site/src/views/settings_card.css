.setting {
  --notches-width: 4.5rem;
  --notches-height: 0.55rem;
  display: grid;
  grid-template-columns: 1fr auto;
  align-items: center;
  gap: 0 0.6rem;
  line-height: 1.3;
}

.setting small { grid-column: 1 / -1; color: var(--muted-foreground); }
.setting b { white-space: nowrap; }
.settings { --row-background: var(--card); --background: var(--card); }
.settings :global(table) { table-layout: auto; min-width: 0; }
.settings :global(td) { padding-block: 0.3rem; white-space: normal; overflow-wrap: anywhere; }

.notes h2 { margin: 0; font: 700 0.95rem var(--font-sans); }
.notes ul { margin: 0.2rem 0 0; padding-left: 1.2rem; font-size: 0.95rem; }
.notes li { margin: 0; }
.notes button { display: flex; margin-block: 0.3rem 0.6rem; }

@media (max-width: 30rem) {
  .setting { grid-template-columns: 1fr; gap: 0.15rem; }
}
