.coins { display: block; width: 100%; overflow: visible }
.coin { stroke: var(--ink); stroke-width: 1.8; animation: drop 0.35s ease-in backwards }
path { fill: #e09b12 }
ellipse { fill: var(--gold) }
.dish { fill: var(--pale); stroke: var(--ink); stroke-width: 2.5 }

@keyframes drop {
  from { opacity: 0; translate: 0 -40px }
}
