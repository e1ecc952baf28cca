.home { display: grid; gap: 2rem; max-width: 70rem; margin-inline: auto; padding: 0 1.25rem 3rem }

.hero {
  display: grid;
  grid-template-columns: minmax(0, 1.25fr) minmax(0, 1fr);
  align-items: center;
  gap: 1rem 3rem;
}

.pitch { display: grid; gap: 1.25rem; padding-top: 2rem }
.scene { align-self: start }
.scene :global(canvas) { display: block; width: 100%; height: auto }

h1 {
  margin: 0;
  font-size: clamp(2.25rem, 5.2vw, 4rem);
  line-height: 1;

  em { color: var(--primary-text) }
}

p { margin: 0; color: var(--muted-foreground) }
.lead { color: var(--foreground); font-size: 1.125rem; line-height: 1.55 }
.taste { min-height: 2.5rem }
.caution { font-size: 0.8125rem }

.spins { display: grid; grid-template-columns: repeat(auto-fit, minmax(15rem, 1fr)); gap: 1rem }

.spin {
  display: grid;
  align-content: start;
  gap: 0.6rem;
  padding: 1rem;
  border: 1px solid var(--border);
  border-radius: var(--radius);
  background: var(--card);

  h2 { margin: 0; display: flex; align-items: center; gap: 0.5rem }
  p { font-size: 0.875rem }
  button { min-height: 2.5rem }
}

.steps {
  display: grid;
  grid-template-columns: repeat(auto-fit, minmax(15rem, 1fr));
  gap: 1.5rem 2.5rem;
  margin: 0;
  padding: 1.5rem 0 0;
  border-top: 1px solid var(--border);
  list-style: none;

  li { margin: 0; counter-increment: step }
  h2 { margin-bottom: 0.35rem }
  h2::before { content: counter(step); margin-right: 0.6rem; color: var(--primary-text) }
  p { font-size: 0.9375rem }
}

@media (max-width: 46rem) {
  .hero { grid-template-columns: minmax(0, 1fr) }
  .pitch { padding-top: 0 }
  .scene { order: -1; justify-self: center; width: 13rem }
}
