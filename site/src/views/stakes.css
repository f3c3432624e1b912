.stakes {
  display: grid;
  grid-template-columns: minmax(0, 0.6fr) auto 1fr 1fr;
  align-items: center;
  gap: 0.8rem;
  padding: 0.7rem 1.2rem;
}

.pot { margin: 0; font-size: 2.3rem; font-weight: 900; line-height: 1.1; animation: pop 0.4s }

/* Neither what's above this nor scrolling may take it out of sight. */
@media (min-height: 34rem) {
  .stakes { position: sticky; inset-block: 0.7rem; z-index: 1 }
}

@media (max-width: 56rem) and (min-height: 34rem) {
  /* Until there's a choice to make it shrinks to a line, which leaves room to read the failures. */
  .stakes:not(:has(:enabled)) {
    padding-block: 0.2rem;

    .heap :global(svg) { height: 2rem }
    .amount { display: flex; align-items: baseline; gap: 0.4rem }
    .pot { font-size: 1.5rem }
    button { padding-block: 0.1rem; box-shadow: none }
    small { display: none }
  }
}

/* On a short screen the whole panel would cover the tiles, so just the amount stays in sight. */
@media (height < 34rem) {
  .stakes { grid-template-columns: minmax(0, 0.6fr) 1fr 1fr }

  .amount {
    position: fixed;
    top: 0;
    left: 50%;
    z-index: 1;
    display: flex;
    align-items: baseline;
    gap: 0.5rem;
    padding: 0 0.7rem;
    border: 2px solid var(--ink);
    border-top: 0;
    border-radius: 0 0 12px 12px;
    background: var(--paper);
    white-space: nowrap;
    pointer-events: none;
    translate: -50%;
  }

  .amount .pot { font-size: 1.2rem }
}

/* It's narrow on a phone, and above the list in a small laptop's window. */
@media (max-width: 34rem), (width > 56rem) and (34rem <= height < 46rem) {
  .stakes { grid-template-columns: auto 1fr 1fr; gap: 0.5rem; padding: 0.5rem 0.6rem 0.7rem }
  .heap { display: none }
  .pot { font-size: 1.5rem }
  .stakes button { font-size: clamp(1rem, 1.5vw, 1.25rem) }
}

@media (max-width: 34rem) and (height < 34rem) {
  .stakes { grid-template-columns: 1fr 1fr }
}
