header { position: relative; display: flex; flex-wrap: wrap; align-items: end; gap: 0.4rem }
h3 { flex: auto }

/* This lies over the heading, so that no tile moves when one is lifted. */
.how-to-drop {
  position: absolute;
  inset: 0 4.2rem 0 0;
  display: grid;
  align-content: center;
  margin: 0;
  padding: 0 0.6rem;
  border-radius: 10px;
  background: var(--ink);
  color: white;
  font-size: clamp(0.75rem, 2vw, 0.95rem);
  font-weight: 700;
  line-height: 1.1;
  pointer-events: none;
}

.tray { position: relative; border: var(--outline); border-radius: 16px }
.password { margin-bottom: 0.6vw; background: white; box-shadow: inset 0 4px 0 #221a3d14 }
.rack { border-color: transparent; background: #f1e4c8 }

.placeholder {
  position: absolute;
  inset: 0;
  display: grid;
  place-items: center;
  margin: 0;
  color: var(--faint-ink);
  font-size: 1.1rem;
  pointer-events: none;
}

/* The tray's height follows its width, so it doesn't jump when the first tile arrives. */
.tray { container-type: inline-size }

.tray :global(.sortable) {
  display: flex;
  flex-wrap: nowrap;
  align-items: flex-start;
  gap: 1.4cqw;
  height: calc(17.6cqw + 20px);
  margin: 0;
  padding: 1.8cqw 1.7cqw 0;
}

.tray :global(.sortable-row) {
  display: flex;
  flex: none;
  flex-direction: column-reverse;
  gap: 0;
  width: 12.6cqw;
  padding: 0;
  border: 0;
  background: none;
  box-shadow: none;
}

.tray :global(.sortable-handle) {
  width: 100%;
  height: 20px;
  min-height: 0;
  margin: 0;
  padding: 4px calc(50% - 12px);
}

.piece {
  position: relative;
  display: block;
  width: 100%;
  padding: 0;
  border-radius: 16%;
  background: none;
  cursor: grab;
}

/* Only the drawing lifts. If the button did, it would slip from under the pointer and flicker. */
@media (hover: hover) {
  .piece :global(.tile) { transition: translate 0.12s }
  .piece:hover :global(.tile) { translate: 0 -3px }
}
