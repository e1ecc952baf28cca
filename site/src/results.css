.results { max-width: 72rem }

nav {
  display: flex;
  flex-wrap: wrap;
  align-items: center;
  justify-content: space-between;
  gap: 0.75rem;
  scroll-margin-top: 4rem;

  > button { margin-inline-start: -0.75rem }
}

.findings { display: grid; grid-template-columns: minmax(0, 1fr); gap: 1.75rem }

.verdict {
  display: flex;
  flex-wrap: wrap;
  align-items: end;
  justify-content: space-between;
  gap: 1.25rem 3rem;

  hgroup { flex: 1 1 20rem; max-width: 34rem }
  h1 { margin-block: 0.25rem 0.5rem; font-size: clamp(1.9rem, 4vw, 2.6rem); line-height: 1.1 }
  .status-line { color: var(--primary-text); font-size: 0.875rem }
}

.status-line { display: flex; flex-wrap: wrap; column-gap: 1.25rem }
.checks { color: var(--muted-foreground) }

.figures {
  display: flex;
  gap: clamp(1rem, 4vw, 2.5rem);

  dt, dd { margin: 0; color: var(--muted-foreground); font-size: 0.8125rem }

  .range { color: var(--primary-text); text-wrap: balance }

  dt + dd {
    color: var(--foreground);
    font: 600 clamp(1.4rem, 4vw, 2.25rem) / 1.2 var(--font-heading);
    white-space: nowrap;
  }
}

.actions button { min-height: 2.5rem }
.actions p { margin: 0 0.5rem; font-size: 0.875rem }

@media (max-width: 36rem) {
  .actions button { width: 100% }
}

.readings {
  display: grid;
  grid-template-columns: minmax(0, 1fr);
  gap: 0.75rem;

  p { margin: 0; max-width: 46rem }
  > button { justify-self: end }
}
