.stakes {
  display: grid;
  grid-template-columns: minmax(0, 0.6fr) auto 1fr 1fr;
  align-items: center;
  gap: 0.8rem;
  padding: 0.7rem 1.2rem;
}

.pot { margin: 0; font-size: 2.3rem; font-weight: 900; line-height: 1.1; animation: pop 0.4s }

/* On a narrow screen this is below the list, and comes into reach once there's a choice to make. */
@media (max-width: 56rem) and (min-height: 34rem) {
  .stakes:has(:enabled) { position: sticky; bottom: 0.7rem; z-index: 1 }
}

@media (max-width: 34rem) {
  .stakes { grid-template-columns: auto 1fr 1fr; gap: 0.5rem; padding: 0.5rem 0.6rem 0.7rem }
  .heap { display: none }
  .pot { font-size: 1.5rem }
}
