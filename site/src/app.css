main {
  display: grid;
  grid-template:
    "form demands" auto
    "stakes demands" 1fr / minmax(0, 3fr) minmax(0, 2fr);
  align-items: start;
  gap: 1.1rem 1.4rem;
}

.demands { grid-area: demands }

@media (max-width: 56rem) {
  main { display: flex; flex-direction: column; align-items: stretch }
}
