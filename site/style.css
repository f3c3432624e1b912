@import "stet/look";
@import "./layout.css";

@palette { color: #5b3df0 }

:root {
  --ink: #221a3d;
  --faint-ink: #62597f;
  --paper: #fffaf0;
  --desk: #3b2a86;
  --dark-desk: #2b1e66;
  --pale: #d9d0ff;
  --gold: #ffc93c;
  --good: #11734b;
  --bad: #c01f47;
  --outline: 3px solid var(--ink);
  --radius: 12px;
  --font-size: 16px;
  --font-sans: ui-rounded, "Nunito", "Trebuchet MS", "Liberation Sans", system-ui, sans-serif;
  --font-heading: var(--font-sans);
}

body {
  min-height: 100dvh;
  background: radial-gradient(#ffffff12 2px, transparent 2.5px) 0 0 / 26px 26px, var(--desk);
}

.page {
  max-width: 76rem;
  margin: 0 auto;
  padding: 0.9rem clamp(0.5rem, 2vw, 1.5rem) 1.5rem;
  background: none;
  color: var(--ink);
  outline: none;
}

.panel, dialog { --background: var(--paper); --card: var(--paper); --popover: var(--paper) }

.panel {
  border: var(--outline);
  border-radius: 18px;
  background: var(--paper);
  box-shadow: 0 6px 0 var(--ink);
}

.chunky {
  display: grid;
  justify-items: center;
  gap: 0;
  height: auto;
  padding: 0.55rem 0.4rem;
  border: var(--outline);
  border-radius: 14px;
  background: white;
  box-shadow: 0 4px 0 var(--ink);
  color: var(--ink);
  font-size: clamp(1rem, 3vw, 1.25rem);
  font-weight: 900;
  line-height: 1.25;
  white-space: normal;
  transition: translate 0.08s, box-shadow 0.08s;
}

.chunky:not(:has(small)) { padding-inline: 1rem }
.chunky small { color: inherit; font-size: 0.7em; font-weight: 400 }
.chunky.gold { background: var(--gold) }
.chunky.pink { background: #ff94c8 }
.chunky:hover:enabled { filter: brightness(1.06) }
.chunky:active:enabled { translate: 0 4px; box-shadow: none }
.chunky:disabled { opacity: 0.45; filter: saturate(0.4) }

.minor {
  height: auto;
  min-height: 2rem;
  padding: 0 0.65rem;
  border: 2px solid var(--ink);
  border-radius: 1rem;
  background: white;
  color: var(--ink);
  font-size: 0.85rem;
  font-weight: 700;
}

.minor:hover:enabled { background: var(--pale) }

dialog {
  border: var(--outline);
  border-radius: 18px;
  background: var(--paper);
  box-shadow: 0 6px 0 var(--ink);
  color: var(--ink);
}

dialog::backdrop { background: #160f33b3 }
dialog h2 { font-size: 1.4rem; font-weight: 900 }

/* These override the widths that data_table sets, which are too wide for a phone. */
table { width: 100% !important; min-width: 0 !important; table-layout: auto }
th, td { min-width: 0; background: var(--paper); font-size: clamp(0.8rem, 3vw, 1rem) }
td:last-child { font-weight: 900 }

/* A long name wraps, so that the points stay in sight. */
tbody tr > :first-child { white-space: normal; overflow-wrap: anywhere }

@media (width <= 34rem) {
  th, td { padding-inline: 0.2rem !important }
}

h3 {
  margin: 0;
  color: var(--faint-ink);
  font-size: 0.78rem;
  font-weight: 800;
  letter-spacing: 0.07em;
  text-transform: uppercase;
}

.blamed { animation: shake 0.4s }

.blamed::after {
  content: "!";
  position: absolute;
  top: -7%;
  right: -7%;
  width: 1.6em;
  border: 2px solid var(--ink);
  border-radius: 50%;
  background: var(--bad);
  color: white;
  font-size: max(0.7rem, 2.5cqw);
  font-weight: 900;
  line-height: calc(1.6em - 4px);
  text-align: center;
}

@keyframes shake {
  25% { rotate: -6deg }
  60% { rotate: 5deg }
}

@keyframes pop {
  from { opacity: 0; scale: 0.7 }
  70% { scale: 1.04 }
}

@media (prefers-reduced-motion: reduce) {
  *, ::before, ::after { animation: none !important; transition: none !important }
}
