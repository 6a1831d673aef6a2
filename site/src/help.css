.help {
  width: 38rem;
}

header {
  display: flex;
  align-items: center;
  justify-content: space-between;
}

h2 {
  margin: 0;
}

.figures {
  display: grid;
  grid-template-columns: repeat(3, 1fr);
  gap: 0.5rem;
  margin-block: 0.75rem;
}

figure {
  margin: 0;
  padding: 0.5rem 0.25rem;
  border-radius: var(--radius);
  background: rgb(var(--tint) / 0.1);
  text-align: center;
}

figure svg {
  width: 100%;
  max-height: 5.5rem;
}

line {
  stroke: var(--rightward);
  stroke-width: 3.4;
  stroke-linecap: round;
}

line.left {
  stroke: var(--leftward);
}

circle {
  fill: #28495a;
  stroke: var(--paper);
  stroke-width: 0.5;
}

path {
  fill: #ff6150;
}

path.aligned {
  fill: var(--aligned);
}

@media (forced-colors: active) {
  line,
  line.left {
    stroke: CanvasText;
  }

  circle {
    fill: Canvas;
    stroke: CanvasText;
  }

  path,
  path.aligned {
    fill: CanvasText;
  }
}
