.results { padding: 1rem clamp(0.5rem, 2vw, 1.4rem) 1.2rem; animation: pop 0.4s }
h2 { margin: 0; font-size: 1.6rem; font-weight: 900; text-align: center; overflow-wrap: anywhere }
.row { justify-content: center }
