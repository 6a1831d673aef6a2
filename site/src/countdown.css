.countdown {
  grid-area: field;
  position: relative;
  display: flex;
  align-items: center;
  gap: 0.55rem;
  place-self: start center;
  margin: var(--margin) 0 0;
  padding: 0.4rem 0.95rem;
  border-radius: 2rem;
  background: var(--glass);
  color: var(--rightward);
  font-weight: 600;
  white-space: nowrap;
  pointer-events: none;
}

.urgent {
  color: var(--alarm);
}

.words {
  color: var(--foreground);
}

.pips {
  display: flex;
  gap: 0.25rem;
}

i {
  width: 0.55rem;
  height: 0.55rem;
  border-radius: 50%;
  background: currentColor;
  transition: background 300ms;
}

.spent {
  background: rgb(255 255 255 / 0.2);
}

@media (min-aspect-ratio: 1/1) and (max-width: 40rem) {
  .countdown {
    font-size: 0.85rem;
  }
}

/* A high contrast theme paints over backgrounds, so a dot that's left is solid and a spent one is
   a ring. */
@media (forced-colors: active) {
  i {
    border: 1px solid;
    background: CanvasText;
  }

  .spent {
    background: Canvas;
  }
}
