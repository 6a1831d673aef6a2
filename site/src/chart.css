.chart {
  width: 44rem;
}

header {
  display: flex;
  align-items: center;
  gap: 0.75rem;
}

h2 {
  margin: 0 0 0.6rem;
}

header h2 {
  margin: 0;
}

.total {
  margin: 0 0 0 auto;
  color: var(--rightward);
}

.best {
  margin-top: 0.5rem;
  color: var(--rightward);
}

.seasons,
.stops,
.forces {
  display: grid;
  grid-template-columns: repeat(auto-fit, minmax(8.5rem, 1fr));
  gap: 0.5rem;
}

.tile {
  display: flex;
  flex-direction: column;
  align-items: center;
  gap: 0.25rem;
  padding: 0.6rem 0.3rem;
  border: 1px solid transparent;
  border-radius: var(--radius);
  background: rgb(var(--tint) / 0.1);
  font-size: 0.9rem;
}

.tile:hover {
  background: rgb(var(--tint) / 0.22);
}

.tile[aria-current="true"] {
  border-color: var(--rightward);
}

.tile > svg {
  width: auto;
  height: 3rem;
  fill: #8cc873;
}

small {
  color: var(--quiet);
}

@media (forced-colors: active) {
  .tile[aria-current="true"] {
    border-color: CanvasText;
    outline-color: CanvasText;
    background: Highlight;
  }

  .tile > svg {
    fill: currentColor;
  }
}
