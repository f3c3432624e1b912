header { display: flex; flex-wrap: wrap; align-items: center; gap: 0.5rem 1.2rem; margin-bottom: 0.9rem }
h1 { margin: 0; color: white; font-size: clamp(1.15rem, 4.5vw, 1.9rem); font-weight: 900 }

em {
  display: inline-block;
  padding: 0 0.25em;
  border: var(--outline);
  border-radius: 10px;
  background: #ff94c8;
  color: var(--ink);
  font-style: normal;
  rotate: -5deg;
}

nav { display: flex; flex-wrap: wrap; gap: 0.4rem }
.scores { display: flex; flex: 1 1 auto; flex-wrap: wrap; gap: 0.4rem; margin: 0; padding: 0; list-style: none }

li {
  position: relative;
  margin: 0;
  padding: 0.15rem 0.6rem 0.15rem 0.5rem;
  border: 2px solid transparent;
  border-radius: 1rem;
  background: var(--dark-desk);
  color: var(--pale);
}

li[aria-current="true"] { border-color: var(--gold); color: white }
li:hover { background: var(--ink); color: white }
li:has(:focus-visible) { outline: 2px solid white; outline-offset: 1px }
li button { display: inline; outline: none; text-decoration: underline dotted; text-underline-offset: 0.2em }
li button :global(svg) { display: inline; width: 0.85em; height: 0.85em; margin-right: 0.25em; vertical-align: -0.08em }

/* A short name is hard to hit with a finger, so a press anywhere on its pill counts. */
li button::after { content: ""; position: absolute; inset: -4px }

strong { color: var(--gold); font-weight: 900 }

@media (width <= 34rem) {
  header { gap: 0.4rem; margin-bottom: 0.6rem }
  .scores { justify-content: end; font-size: 0.8rem }
}
