.plan {
  display: grid;
  gap: 0.4rem;
  margin: 0;
  padding: 0.75rem 1rem 0.75rem 2.4rem;
  border-radius: var(--radius);
  background: var(--paper);
}

.plan b { overflow-wrap: anywhere; }
.plan span { white-space: nowrap; }
