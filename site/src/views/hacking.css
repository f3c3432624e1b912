.briefing {
  margin: 0;
  padding: 0.35rem 0.7rem;
  border-radius: 10px;
  outline: none;
  background: var(--gold);
  font-size: clamp(0.85rem, 2vw, 1rem);
  line-height: 1.25;
}
