.aside {
  display: grid;
  grid-template-columns: 1fr auto;
  align-items: center;
  gap: 0.75rem;
  padding: 0.65rem 0.8rem;
  border-radius: var(--radius);
  background: var(--paper);
  font-size: 0.88rem;
  line-height: 1.35;
}
