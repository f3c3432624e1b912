/* Where the form, the requirements, the pot and the messages go. No other sheet moves them.

   In every layout, the pot stays in sight and the messages keep clear of it.

   Layout   Width      Height        The pot                       Messages
   Tall     > 56rem    >= 46rem      under the tiles               bottom right
   Low      > 56rem    34 to 46rem   above the requirements        top left
   Narrow   <= 56rem   >= 34rem      at the bottom                 top left
   Short    any        < 34rem       just its amount, at the top   bottom, where Stet puts them

   A window that's over 56rem wide has two columns, and one that's at most 34rem wide is an upright
   phone's. That width has nothing to do with a short window's height, though both are 34rem.

   The pot's panel is .stakes. The messages are .toasts and #notices, which is Stet's own and says
   that saving has failed. */

main { display: flex; flex-direction: column; gap: 1rem 1.4rem }

.stakes {
  display: grid;
  grid-template-columns: minmax(0, 0.6fr) auto 1fr 1fr;
  align-items: center;
  gap: 0.8rem;
  padding: 0.7rem 1.2rem;
}

.pot { margin: 0; font-size: 2.3rem; font-weight: 900; line-height: 1.1; animation: pop 0.4s }

/* Toasts move aside by this much while a notice is in their corner. */
body { --notice-room: 0rem }
body:has(#notices p) { --notice-room: 4.5rem }

/* Two columns. */
@media (width > 56rem) {
  main {
    display: grid;
    grid-template:
      "form demands" auto
      "stakes demands" auto
      "heckler demands" 1fr / minmax(0, 3fr) minmax(0, 2fr);
    align-items: start;
  }

  .demands, .demands .checklist { grid-area: demands }

  /* A long list would push the padlock off the screen, so it moves under the pot. */
  .crowded { display: contents }
  .crowded .heckler { grid-area: heckler; grid-template-columns: 5rem 1fr; margin: 0 }
}

/* The panel has no room for its coins on an upright phone, or in Low's right-hand column. */
@media (width <= 34rem), (width > 56rem) and (34rem <= height < 46rem) {
  .stakes { grid-template-columns: auto 1fr 1fr; gap: 0.5rem; padding: 0.5rem 0.6rem 0.7rem }
  .stakes button { font-size: clamp(1rem, 1.5vw, 1.25rem) }
  .heap { display: none }
  .pot { font-size: 1.5rem }
}

/* Tall, Low and Narrow. A sticky panel can't leave its grid area, so in two columns the pot's area
   spans rows that others use, and one row is kept free for it to rest in. */
@media (height >= 34rem) {
  .stakes { position: sticky; inset-block: 0.7rem; z-index: 1 }
  .toasts { --toasts-inset: calc(0.5rem + var(--notice-room)) auto auto 1rem }

  #notices {
    inset: 0.5rem auto auto 1rem;
    max-width: min(21rem, 100% - 2rem);
    margin: 0;
    translate: none;
  }
}

/* Tall. */
@media (width > 56rem) and (height >= 46rem) {
  /* The free row can't size itself, so it's given the panel's height when the page is widest. */
  main { --pot-row: 7.1rem }
  main:has(.stakes) { grid-template-rows: auto var(--pot-row) 1fr }
  main > .window { grid-area: form }
  .stakes { grid-area: form / form / stakes; align-self: end; min-height: var(--pot-row) }
  .toasts { --toasts-inset: auto 1rem calc(1rem + var(--notice-room)) auto }
  #notices { inset: auto 1rem 1rem auto }
}

/* Low, as on a small laptop, where there's no room for the pot under the tiles. */
@media (width > 56rem) and (34rem <= height < 46rem) {
  /* This is about the panel's height without its coins. */
  main { --pot-row: 5.6rem }

  main:has(.stakes) {
    grid-template:
      "form stakes" var(--pot-row)
      "form demands" auto
      "heckler demands" 1fr / minmax(0, 3fr) minmax(0, 2fr);
  }

  main > .window { grid-area: form }
  .stakes { grid-area: stakes / stakes / demands; min-height: var(--pot-row) }
}

/* Narrow. */
@media (width <= 56rem) and (height >= 34rem) {
  /* Until there's a choice to make it shrinks to a line, which leaves room to read the failures. */
  .stakes:not(:has(:enabled)) {
    padding-block: 0.2rem;

    .heap svg { height: 2rem }
    .amount { display: flex; align-items: baseline; gap: 0.4rem }
    .pot { font-size: 1.5rem }
    button { padding-block: 0.1rem; box-shadow: none }
    small { display: none }
  }
}

/* Short, as on a phone on its side, where the whole panel would cover the tiles. */
@media (height < 34rem) {
  .stakes { grid-template-columns: minmax(0, 0.6fr) 1fr 1fr }

  .amount {
    position: fixed;
    top: 0;
    left: 50%;
    z-index: 1;
    display: flex;
    align-items: baseline;
    gap: 0.5rem;
    padding: 0 0.7rem;
    border: 2px solid var(--ink);
    border-top: 0;
    border-radius: 0 0 12px 12px;
    background: var(--paper);
    white-space: nowrap;
    pointer-events: none;
    translate: -50%;
  }

  .amount .pot { font-size: 1.2rem }

  @media (width <= 34rem) {
    .stakes { grid-template-columns: 1fr 1fr }
  }
}
