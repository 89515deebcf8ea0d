h2 { margin: 0; font: 700 1.3rem var(--font-heading); }
h2 + p { margin: 0.15rem 0 0.6rem; color: var(--muted-foreground); font-size: 0.9rem; }

.figures { --row-background: var(--paper); --background: var(--paper); }
.figures :global(table) { table-layout: auto; min-width: 0; }
.figures :global(:is(th, td)) { white-space: normal; }

.share { display: grid; grid-template-columns: 1fr 3em; align-items: center; gap: 0.5rem; }

.stages { margin: 0; padding: 0; list-style: none; font-size: 0.92rem; }

.stages li {
  --mark: var(--muted-foreground);
  display: grid;
  grid-template-columns: minmax(0, 2fr) minmax(0, 3fr) 5.5em;
  align-items: center;
  gap: 0.2rem 1rem;
  margin: 0;
  padding-block: 0.4rem;
  border-top: 1px solid var(--border);
}

.stages .is-current { --mark: var(--primary-text); font-weight: 700; }
.stages .is-balanced { --mark: var(--fair); }
.work { overflow-wrap: anywhere; }
.spread { font-variant-numeric: tabular-nums; text-align: end; white-space: nowrap; }

.track {
  position: relative;
  height: 1rem;
  border-inline: 1px solid var(--border);
  background: linear-gradient(var(--border), var(--border)) center / 100% 1px no-repeat;
}

.range,
.track i {
  position: absolute;
  top: 50%;
  border-radius: 1rem;
  background: var(--mark);
}

.range { box-sizing: content-box; height: 1rem; padding-inline: 0.5rem; translate: -0.5rem -50%; opacity: 0.18; }
.track i { width: 0.5rem; height: 0.5rem; translate: -50% -50%; }

@media (max-width: 36rem) {
  .figures { font-size: 0.88rem; }
  .figures :global(:is(th, td)) { width: auto !important; padding-inline: 0.25rem; }
  .share { grid-template-columns: 1fr; gap: 0.2rem; }
  .stages li { grid-template-columns: minmax(0, 1fr) 5.5em; }
  .work { grid-column: 1 / -1; }
}
