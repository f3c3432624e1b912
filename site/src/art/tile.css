.tile { display: block; width: 100%; user-select: none }

.red { --face: #ff7468; --edge: #c8423c }
.yellow { --face: #ffdc4f; --edge: #d1a11b }
.green { --face: #62d98b; --edge: #2a9d5c }
.blue { --face: #6bbcff; --edge: #357fd1 }
.back { --face: var(--pale); --edge: #9182d9 }

rect { stroke: var(--ink); stroke-width: 3 }
.face { fill: var(--face) }
.edge { fill: var(--edge) }
.shine { fill: none; stroke: #ffffff99; stroke-width: 3; stroke-linecap: round }

text { fill: var(--ink); font-weight: 800; text-anchor: middle }
.symbol { font-size: 56px }
.caption { font-size: 10.5px }
.suit { font-size: 27px }
.paw { stroke: var(--ink); stroke-width: 12; stroke-linecap: round; stroke-linejoin: round }

@media (width <= 34rem) {
  .caption { font-size: 17px }
  .species { display: none }
}
