header { display: flex; align-items: baseline; justify-content: space-between; margin: 0 0.2rem 0.5rem }
h2 { margin: 0; color: white; font-size: 1.1rem; font-weight: 800 }
p { margin: 0 }
.tally { color: var(--pale); font-weight: 700 }

ol { display: grid; gap: 0.4rem; margin: 0; padding: 0; list-style: none }

li {
  --tone: var(--good);
  display: grid;
  grid-template-columns: auto 1fr auto;
  align-items: center;
  gap: 0.7rem;
  margin: 0;
  padding: 0.5rem 0.7rem;
  border: var(--outline);
  border-radius: 14px;
  background: #e3f9e9;
  line-height: 1.25;
  transition: background-color 0.2s;
  animation: pop 0.35s;
}

li.failed { --tone: var(--bad); background: #ffe6e6 }
li.blind { grid-template-columns: 1fr auto; background: var(--paper) }

.mark {
  display: grid;
  place-items: center;
  width: 1.8rem;
  height: 1.8rem;
  border-radius: 50%;
  background: var(--tone);
  color: white;
}

.mark :global(svg) { stroke-width: 3.5 }
.demand { font-weight: 800 }
.notes { color: var(--faint-ink); font-size: 0.85rem }
.complaint { color: var(--bad) }

.worth {
  padding: 0.15rem 0.45rem;
  border: 2px solid var(--ink);
  border-radius: 8px;
  background: var(--gold);
  font-weight: 900;
  rotate: 4deg;
}

.deck {
  margin-top: 0.5rem;
  padding: 0.9rem;
  border: 2px dashed #ffffff55;
  border-radius: 14px;
  background: var(--dark-desk);
  color: var(--pale);
  text-align: center;
}

/* Only a few fit beneath the tiles here, so failures go first and the rest shrink to a line. */
@media (width <= 56rem) {
  ol { gap: 0.25rem }
  li { gap: 0.5rem; padding: 0.25rem 0.5rem; border-width: 2px; font-size: 0.88rem }
  li.failed { order: -1 }
  li:not(.failed, .blind) .notes { display: none }
  .notes { font-size: 0.8rem }
  .mark { width: 1.4rem; height: 1.4rem }
  .worth { padding: 0 0.3rem }
  .deck { padding: 0.3rem; font-size: 0.88rem }
}
