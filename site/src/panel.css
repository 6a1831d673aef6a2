.panel {
  grid-area: panel;
  position: relative;
  display: flex;
  flex-direction: column;
  gap: 1rem;
  align-self: end;
  max-height: calc(100% - 1.25rem);
  margin: 0 0 1.25rem 1.25rem;
  padding: 1.25rem;
  overflow-y: auto;
  border: 1px solid rgb(255 255 255 / 0.12);
  border-radius: 1.1rem;
  background: rgb(12 30 44 / 0.88);
  box-shadow: 0 0.8rem 2rem rgb(4 18 30 / 0.35);
}

hgroup p,
dt {
  margin: 0;
  color: #a9c3d2;
  font-size: 0.8rem;
}

h2 {
  font-size: 1.7rem;
  line-height: 1.15;
}

dl {
  display: flex;
  justify-content: space-between;
  gap: 1rem;
  margin: 0;
  padding: 0.6rem 0;
  border-block: 1px solid rgb(255 255 255 / 0.12);
}

dl > div {
  display: block;
}

dd {
  margin: 0;
  font-size: 1.25rem;
  font-weight: 600;
  font-variant-numeric: tabular-nums;
}

.forecast {
  flex: none;
  min-height: calc(3lh + 1.2rem);
  padding: 0.6rem 0.8rem;
  border-radius: var(--radius);
  background: rgb(255 255 255 / 0.07);
  font-size: 0.92rem;
}

.forecast span {
  color: #a9c3d2;
}

.forecast .left {
  color: var(--leftward);
}

.forecast .right {
  color: var(--rightward);
}

.for-finger {
  display: none;
}

@media (pointer: coarse) {
  .for-mouse {
    display: none;
  }

  .for-finger {
    display: inline;
  }
}

.tools {
  display: flex;
  gap: 0.5rem;
}

.tools button {
  flex: 1;
  padding-inline: 0.5rem;
}
