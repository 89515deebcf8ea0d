.floor { display: grid; grid-template-columns: 1fr auto; align-items: center; gap: 0.3rem; }
.floor h2 { margin: 0; font: 700 1.1rem var(--font-heading); }

.items { grid-column: 1 / -1; }

.items:not(:has(.item))::before {
  content: "None yet";
  padding: 0.7rem;
  border: 1px dashed var(--border);
  border-radius: var(--radius);
  color: var(--muted-foreground);
  font-size: 0.9rem;
  text-align: center;
}

.item { display: flex; flex: 1; align-items: center; min-width: 0; }
.item > div { display: grid; flex: 1; line-height: 1.3; overflow-wrap: anywhere; }
.item small { color: var(--muted-foreground); }
