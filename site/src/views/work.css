.work {
  display: grid;
  grid-template-columns: minmax(0, 1fr) 29rem;
  grid-template-rows: auto 1fr;
  align-items: start;
  gap: 1.5rem 1.75rem;
}

.step {
  grid-area: 1 / 2 / span 2;
  display: grid;
  grid-template-columns: minmax(0, 1fr);
  gap: 1rem;
  padding: clamp(0.9rem, 3vw, 1.5rem);
  border: 1px solid var(--border);
  border-radius: var(--panel-radius);
  background: var(--card);
}

.step > :global(p) { margin: 0; }

.step > footer {
  --gap: 0.1rem;
  margin: 0 -0.5rem -0.5rem;
  padding-top: 0.5rem;
  border-top: 1px solid var(--border);
}

.step > footer:empty { display: none; }

.records { display: grid; grid-template-columns: minmax(0, 1fr); gap: 2rem; }

.shortcut-box {
  display: grid;
  grid-template-columns: 1fr auto;
  align-items: center;
  gap: 0.75rem;
  padding: 0.65rem 0.8rem;
  border-radius: var(--radius);
  background: var(--paper);
  font-size: 0.88rem;
  line-height: 1.35;
}

@media (max-width: 60rem) {
  .work { grid-template: none / minmax(0, 1fr); gap: 1rem; }
  .step { grid-area: auto; }
}

@media print {
  .work { display: block; }
  .step { max-width: 15cm; border: 1.5px dashed #888; }
}
