.hero {
  display: grid;
  grid-template-columns: minmax(0, 5fr) minmax(0, 7fr);
  align-items: center;
  gap: 3rem;
}

.pitch { --gap: 1.25rem; }
h1 { font-size: clamp(2.1rem, 4.4vw, 3.5rem); line-height: 1.05; }
.pitch > p { font-size: 1.12rem; color: var(--muted-foreground); }

.method {
  display: grid;
  grid-template-columns: repeat(auto-fit, minmax(13rem, 1fr));
  gap: 1.5rem 2rem;
  margin: 2.25rem 0 0;
  padding: 0;
  list-style: none;
}

.method li { margin: 0; padding-top: 0.75rem; border-top: 2px solid var(--border); counter-increment: step; }
.method h2 { margin-bottom: 0.25rem; font-size: 1.2rem; }
.method h2::before { content: counter(step) ". "; color: var(--primary-text); }
.method p { color: var(--muted-foreground); }

@media (max-width: 56rem) {
  .hero { grid-template-columns: minmax(0, 1fr); gap: 1.5rem; }
}
