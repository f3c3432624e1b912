.heckler {
  display: grid;
  grid-template-columns: clamp(3.5rem, 9vw, 6.5rem) 1fr;
  align-items: center;
  justify-items: start;
  gap: 0.8rem;
  margin-top: clamp(0.8rem, 2.5vw, 1.8rem);
}

p {
  margin: 0;
  padding: 0.6rem 1rem;
  border: var(--outline);
  border-radius: 20px 20px 20px 2px;
  background: white;
  font-size: clamp(0.9rem, 2vw, 1.1rem);
  font-weight: 700;
  line-height: 1.3;
  transform-origin: bottom left;
  animation: pop 0.3s;
}
