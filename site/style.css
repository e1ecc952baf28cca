@import "stet/look";

@palette { color: #f0b040; gray: warm }

:root {
  --font-heading: "Iowan Old Style", "Palatino Linotype", Palatino, Georgia, serif;
  --font-size: 16px;
  --radius: 10px;
}

.disc {
  display: block;
  width: 100%;
  aspect-ratio: 1;
  border-radius: 50%;
}

/* The stage fills the window, and its disc is as large as the room between its bars allows. If that
   would be too small to stare at, the page scrolls. */
.stage {
  display: grid;
  grid-template: auto minmax(11rem, 1fr) auto / minmax(0, 1fr);
  gap: 0.75rem;
  min-height: 100dvh;
  padding: 0.75rem 1rem 1.25rem;
  outline: none;
  user-select: none;

  h2, p { margin: 0 }

  > header {
    display: flex;
    align-items: center;
    justify-content: space-between;
    gap: 0.5rem;
  }

  > footer {
    display: grid;
    justify-items: center;
    gap: 0.75rem;
    color: var(--muted-foreground);
    text-align: center;

    /* A second line would resize the disc, which is a motion of its own. */
    [role="status"] { white-space: nowrap }
  }

  .window {
    display: grid;
    place-items: center;
    container-type: size;

    > * { grid-area: 1 / 1 }
  }

  &:has(.notice) { grid-template-rows: auto minmax(20rem, 1fr) auto }

  .disc { width: 100cqmin }
  .window:has(.notice) .disc { opacity: 0.08 }

  .notice {
    z-index: 1;
    display: grid;
    justify-items: center;
    gap: 1rem;
    max-width: min(22rem, 85cqw);
    text-align: center;

    h2 { font: 600 2rem / 1.1 var(--font-heading) }
  }
}

/* On a phone that's held sideways, the bars go beside the disc. */
@media (max-height: 30rem) and (min-width: 35rem) {
  .stage {
    grid-template: minmax(0, 1fr) / 10rem minmax(0, 1fr) 10rem;
    padding: 0.75rem;

    &:has(.notice) { grid-template-rows: minmax(18rem, 1fr) }
    > header { flex-direction: column }
    > footer { align-content: end }
    > footer [role="status"] { white-space: normal }
  }
}
