main { display: flex; flex-direction: column; gap: 1rem 1.4rem }

@media (width > 56rem) {
  main {
    display: grid;
    grid-template:
      "form demands" auto
      "stakes demands" auto
      "heckler demands" 1fr / minmax(0, 3fr) minmax(0, 2fr);
    align-items: start;
  }

  .demands, .demands :global(.checklist) { grid-area: demands }

  /* A long list would push the padlock off the screen, so it moves under the pot. */
  .crowded { display: contents }
  .crowded :global(.heckler) { grid-area: heckler; grid-template-columns: 5rem 1fr; margin: 0 }
}

/* A sticky panel can't leave its grid area. So the pot's spans rows that others use, and one row
   is kept free for it to rest in. */
@media (width > 56rem) and (height >= 46rem) {
  main:has(:global(.stakes)) { grid-template-rows: auto 7.1rem 1fr }
  main > :global(.window) { grid-area: form }
  main > :global(.stakes) { grid-area: form / form / stakes; align-self: end; min-height: 7.1rem }
}

/* There's no room for it under the tiles here, so it goes above the list. */
@media (width > 56rem) and (34rem <= height < 46rem) {
  main:has(:global(.stakes)) {
    grid-template:
      "form stakes" 5.6rem
      "form demands" auto
      "heckler demands" 1fr / minmax(0, 3fr) minmax(0, 2fr);
  }

  main > :global(.window) { grid-area: form }
  main > :global(.stakes) { grid-area: stakes / stakes / demands; min-height: 5.6rem }
}
