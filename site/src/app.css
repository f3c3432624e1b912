main {
  display: grid;
  grid-template:
    "form checklist" auto
    "stakes checklist" 1fr / minmax(0, 3fr) minmax(0, 2fr);
  align-items: start;
  gap: 1.1rem 1.4rem;
}

main > :global(.checklist) { grid-area: checklist }

@media (max-width: 56rem) {
  main { display: flex; flex-direction: column; align-items: stretch }
}
