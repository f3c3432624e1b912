.animal {
  fill: white;
  stroke: var(--ink);
  stroke-width: 2.4;
  stroke-linecap: round;
  stroke-linejoin: round;
}

.line { fill: none }
.solid { fill: var(--ink) }
.horn { fill: #e6d3b3 }
