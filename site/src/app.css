main { display: flex; flex-direction: column; gap: 1rem 1.4rem }

@media (width > 56rem) {
  main {
    display: grid;
    grid-template:
      "form demands" auto
      "stakes demands" auto
      "heckler demands" 1fr / minmax(0, 3fr) minmax(0, 2fr);
    align-items: start;
  }

  .demands, .demands :global(.checklist) { grid-area: demands }

  /* A long list would push the padlock off the screen, so it moves under the pot. */
  .crowded { display: contents }
  .crowded :global(.heckler) { grid-area: heckler; grid-template-columns: 5rem 1fr; margin: 0 }
}
