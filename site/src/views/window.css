.title-bar {
  display: flex;
  align-items: center;
  gap: 0.8rem;
  padding: 0.45rem 1rem;
  border-bottom: var(--outline);
  border-radius: 15px 15px 0 0;
  background: var(--pale);
  font-size: 0.85rem;
  white-space: nowrap;
}

.dots {
  flex: none;
  width: 12px;
  height: 12px;
  margin-right: 34px;
  border-radius: 50%;
  background: #ff7468;
  box-shadow: 17px 0 #e9b418, 34px 0 #3dbd70;
}

.address {
  display: flex;
  flex: 1;
  align-items: center;
  gap: 0.4rem;
  overflow: hidden;
  padding: 0.15rem 0.8rem;
  border-radius: 1rem;
  background: white;
  color: var(--faint-ink);
}

.progress { font-weight: 800 }

.content {
  display: grid;
  grid-template-columns: minmax(0, 1fr);
  gap: 0.4rem;
  padding: 0.8rem clamp(0.5rem, 2vw, 1.4rem) 1.1rem;
}

hgroup { display: flex; flex-wrap: wrap; align-items: baseline; gap: 0 0.8rem; margin-bottom: 0.3rem }
h2 { margin: 0; font-size: 1.6rem; font-weight: 900 }
hgroup p { margin: 0; color: var(--faint-ink); font-style: italic }

@media (width <= 34rem) {
  .dots { display: none }
  .title-bar { padding: 0.2rem 0.6rem }
  .content { gap: 0.3rem; padding-block: 0.4rem 0.5rem }
  hgroup { margin: 0 }
  h2 { font-size: 1.1rem }
  hgroup p { font-size: 0.8rem }
}
