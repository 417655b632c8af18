main {
  counter-reset: step;
  display: grid;
  gap: 3rem;
  grid-template-columns: minmax(0, 1fr);
  margin: 0 auto;
  max-width: 76rem;
  padding: 1.75rem clamp(0.75rem, 3vw, 2rem) 5rem;
}

section {
  counter-increment: step;
  display: grid;
  gap: 1rem;
  grid-template-columns: minmax(0, 1fr);
}

h2 { font-size: 1.6rem }

h2::before {
  color: var(--primary-text);
  content: counter(step) / "";
  margin-inline-end: 0.6rem;
}
