.panel {
  grid-area: panel;
  display: flex;
  flex-direction: column;
  gap: 1rem;
  align-self: end;
  max-height: calc(100% - var(--margin));
  margin: 0 0 var(--margin) var(--margin);
  overflow-y: auto;
}

.panel > * {
  margin: 0;
}

hgroup p,
dt {
  margin: 0;
  color: var(--quiet);
  font-size: 0.8rem;
}

h2 {
  font-family: var(--font-heading);
  font-size: 1.7rem;
  line-height: 1.15;
}

dl {
  display: flex;
  justify-content: space-between;
  gap: 1rem;
  margin: 0;
  padding: 0.6rem 0;
  border-block: 1px solid var(--hairline);
}

dl > div {
  display: block;
}

dd {
  margin: 0;
  font-size: 1.25rem;
  font-weight: 600;
  font-variant-numeric: tabular-nums;
}

.report {
  flex: none;
  min-height: calc(3lh + 1.6rem);
  padding: 0.6rem 0.8rem;
  border-radius: var(--radius);
  background: rgb(255 255 255 / 0.07);
  font-size: 0.92rem;
}

.controls,
.for-finger {
  color: var(--quiet);
}

.notice {
  display: block;
}

.report .left {
  color: var(--leftward);
}

.report .right {
  color: var(--rightward);
}

.for-finger,
.boxed-lesson {
  display: none;
}

@media (pointer: coarse) {
  .for-mouse {
    display: none;
  }

  .for-finger {
    display: inline;
  }
}

.tools {
  display: flex;
  gap: 0.5rem;
}

.tools button {
  min-height: 2.5rem;
  flex: 1;
  padding-inline: 0.5rem;
}

.for-season {
  gap: 0.35rem;
}

.for-season button {
  flex-direction: column;
  gap: 0;
  min-width: 0;
  padding: 0 0.2rem;
  line-height: 1.1;
  white-space: normal;
}

.for-season small {
  color: inherit;
  font-size: 0.72rem;
}

.standing {
  display: grid;
  align-content: center;
  width: 4.4em;
  margin: 0;
  color: var(--rightward);
  font-weight: 600;
  line-height: 1.2;
  white-space: nowrap;
}

/* Rewind joins the others in their row, so the card is no taller for it. Icons make way, and in a
   season the type is smaller. */
.crowded {
  gap: 0.2rem;
}

.crowded button {
  flex: 1;
  min-width: min-content;
  padding-inline: 0.15rem;
}

.crowded :global(svg) {
  display: none;
}

.crowded.for-season {
  font-size: 0.88em;
}

.crowded small {
  font-size: 0.85em;
  white-space: nowrap;
}

@media (max-height: 40rem) {
  .panel {
    gap: 0.75rem;
  }
}

/* Under the farm, the card keeps one height whatever it says, so the turbines don't move. */
@media (max-aspect-ratio: 1/1) {
  .panel {
    display: grid;
    grid-template-columns: minmax(0, 1fr) auto;
    gap: 0.5rem 0.75rem;
    max-height: 50dvh;
    margin: 0 var(--margin) var(--margin);
    font-size: 0.9rem;
  }

  .report,
  .tools {
    grid-column: 1 / -1;
  }

  h2 {
    font-size: 1.15rem;
  }

  hgroup p,
  dt {
    font-size: 0.72rem;
  }

  dl {
    gap: 0.75rem;
    padding: 0;
    border: 0;
  }

  dd {
    font-size: 1rem;
  }

  .report {
    height: calc(3lh + 1.1rem);
    min-height: 0;
    padding-block: 0.4rem;
    overflow-y: auto;
    font-size: 0.85rem;
  }
}

/* Room is short beside the farm. 52rem and 38rem must agree with those in style.css, and with those
   at the end of this sheet. */
@media (min-aspect-ratio: 1/1) and ((max-width: 52rem) or (max-height: 38rem)) {
  .panel {
    gap: 0.5rem;
    font-size: 0.85rem;
  }

  h2,
  dd {
    font-size: 1.05rem;
  }

  dl {
    padding: 0;
    border: 0;
  }

  .report {
    min-height: calc(3lh + 0.8rem);
    padding-block: 0.4rem;
    font-size: 0.8rem;
  }
}

/* A phone on its side has room for just one line of heading, and one of figures. 22rem must
   agree with style.css. */
@media (min-aspect-ratio: 1/1) and (max-height: 22rem) {
  .panel {
    gap: 0.3rem;
  }

  hgroup,
  dl > div {
    display: flex;
    align-items: baseline;
    gap: 0.3rem;
  }

  dl {
    gap: 0.3rem;
  }

  hgroup p,
  dt {
    font-size: 0.72rem;
  }

  dd {
    font-size: 0.9rem;
  }

  .report {
    padding: 0.3rem 0.5rem;
  }
}

/* Where room is short, the lesson shares the report's box. 52rem and 38rem must agree with those
   in style.css. */
@media (max-aspect-ratio: 1/1), (max-width: 52rem), (max-height: 38rem) {
  .lesson,
  .report .controls {
    display: none;
  }

  .boxed-lesson {
    display: inline;
  }
}
