.progress {
  display: grid;
  justify-items: center;
  gap: 0.35rem;
  color: var(--muted-foreground);
  font-size: 0.875rem;
  text-align: center;

  p { white-space: nowrap }
  progress { width: min(14rem, 36vw); height: 4px; margin: 0 }
}

.answers {
  display: grid;
  grid-template-columns: 1fr 1fr;
  gap: 0.75rem;
  width: min(28rem, 100%);

  button { height: 3.25rem; font-size: 1.05rem; touch-action: manipulation }
}

@media (hover: none) or (width < 22.5rem) {
  .answers :global(kbd) { display: none }
}

@media (max-height: 30rem) and (min-width: 35rem) {
  .progress p { white-space: normal }
  .progress progress { width: 8rem }
  .answers { display: flex; flex-direction: column-reverse }
}
