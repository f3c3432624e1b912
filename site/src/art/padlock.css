.padlock {
  display: block;
  width: 100%;
  overflow: visible;
  fill: none;
  stroke: var(--ink);
  stroke-width: 3.2;
  stroke-linecap: round;
  stroke-linejoin: round;
}

rect { fill: var(--gold) }
.shackle { stroke-width: 17; transition: translate 0.3s }
.steel { stroke: #cfcbe6; stroke-width: 10.5 }
.eye { fill: white; stroke-width: 2.5 }
.pupil { fill: var(--ink) }
.sweat { fill: #9fdcff; stroke-width: 2 }

.beaten .shackle { translate: 0 -18px }
.gloating .mouth { fill: white }
.worried { animation: tremble 0.18s 6 }
.gloating { animation: chuckle 0.25s 6 }

@keyframes tremble {
  50% { rotate: 3deg }
}

@keyframes chuckle {
  50% { translate: 0 -6px }
}
