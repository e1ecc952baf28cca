.side-by-side {
  display: grid;
  grid-template-columns: minmax(0, 1.8fr) minmax(0, 1fr);
  align-items: center;
  gap: 2rem 3.5rem;

  @media (max-width: 52rem) { grid-template-columns: minmax(0, 1fr) }
}

.replay { display: grid; gap: 0.6rem; justify-self: center; width: min(24rem, 100%) }

.captions {
  display: flex;
  justify-content: space-between;
  color: var(--muted-foreground);
  font-size: 0.875rem;

  b { color: var(--primary-text) }
}

/* Each disc shows one half, so the rings can be seen to slide past each other at the seam. */
.halves { display: grid }
.real, .seen { grid-area: 1 / 1 }
.real { clip-path: inset(0 calc(50% + 1px) 0 0) }
.seen { clip-path: inset(0 0 0 calc(50% + 1px)) }

.controls {
  display: flex;
  align-items: center;
  gap: 0.75rem;

  input { flex: 1 }
}

.readout {
  margin: 0;
  color: var(--muted-foreground);
  font-size: 0.8125rem;
  font-variant-numeric: tabular-nums;
  text-align: center;
}
