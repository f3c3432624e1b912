.outcome { display: grid; justify-items: center; gap: 0.6rem; padding: 0.8rem 0 0.4rem; outline: none; text-align: center; overflow-wrap: anywhere }
p { max-width: 34rem; margin: 0 }
button { min-width: 14rem; margin-top: 0.4rem }
.headline { font-size: clamp(1.3rem, 4vw, 1.8rem); font-weight: 900; line-height: 1.2 }

.winners { font-weight: 800 }

.stamp {
  padding: 0.1rem 0.9rem;
  border: 5px double;
  border-radius: 10px;
  font-size: 1.25rem;
  font-weight: 900;
  letter-spacing: 0.08em;
  text-transform: uppercase;
  rotate: -3deg;
  animation: stamp 0.25s ease-in;
}

.good { color: var(--good) }
.bad { color: var(--bad) }

@keyframes stamp {
  from { opacity: 0; scale: 1.3 }
}
