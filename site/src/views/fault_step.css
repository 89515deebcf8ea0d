.how {
  display: grid;
  gap: 0.5rem;
  margin: 0;
  padding: 0.9rem 1rem 0.9rem 2.2rem;
  border-radius: var(--radius);
  background: var(--paper);
  font-size: 0.95rem;
}

.how li { margin: 0; }
.how li::marker { color: var(--primary-text); font-weight: 700; }
