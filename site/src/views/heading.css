.step-heading p {
  margin: 0 0 0.15rem;
  color: var(--primary-text);
  font-size: 0.78rem;
  font-weight: 700;
  letter-spacing: 0.06em;
  text-transform: uppercase;
}

h1 {
  font-size: 1.75rem;
  line-height: 1.15;
  overflow-wrap: anywhere;
  outline: none;
  scroll-margin-block: 3.5rem 24rem;
}
