@import "stet/look";

@palette { color: #ffc24b; gray: cool }

:root {
  --leftward: #b9a4ff;
  --rightward: #ffd35c;
  --quiet: #a9c3d2;
  --alarm: #ff9486;
  --glass: rgb(12 30 44 / 0.9);
  --hairline: rgb(255 255 255 / 0.12);

  /* The canvas paints with these too, in picture/dial.stet. */
  --aligned: #3fe0b0;
  --ink: #16303c;
  --paper: #fbf8ef;

  /* These are used at several opacities, as in rgb(var(--tint) / 0.1). */
  --tint: 140 200 235;
  --shade: 4 18 30;

  --margin: 1.25rem;
  --radius: 0.7rem;
  --font-heading: "Iowan Old Style", "Palatino Linotype", Palatino, Georgia, serif;
}

body {
  background: #12354d;
}

main {
  position: relative;
  display: grid;
  grid-template:
    "header field" auto
    "panel field" minmax(0, 1fr)
    / clamp(min(17.5rem, 50vw), 42vw, 22.5rem) minmax(0, 1fr);
  height: 100dvh;
  overflow: hidden;
}

canvas {
  position: absolute;
  inset: 0;
  width: 100%;
  height: 100%;
}

.field {
  grid-area: field;
}

.glass {
  position: relative;
  z-index: 1;
  padding: var(--margin);
  border: 1px solid var(--hairline);
  border-radius: 1.1rem;
  background: var(--glass);
  box-shadow: 0 0.8rem 2rem rgb(var(--shade) / 0.3);
}

.glass button:not(.primary) {
  border-color: transparent;
  background: rgb(var(--tint) / 0.14);
}

.glass button:not(.primary, :disabled):hover {
  background: rgb(var(--tint) / 0.26);
}

main > header {
  grid-area: header;
  display: flex;
  flex-wrap: wrap;
  align-items: center;
  justify-content: space-between;
  gap: 0.6rem;
  margin: var(--margin) 0 var(--margin) var(--margin);
}

main > header nav {
  display: flex;
  flex: 1 0 auto;
  gap: 0.4rem;
}

main > header button {
  flex: 1 0 auto;
  padding-inline: 0.6rem;
}

dialog {
  background: #0f2535;
}

dialog h2 {
  font-family: var(--font-heading);
  font-size: 1.35rem;
}

h1 {
  margin: 0;
  font-size: 1.75rem;
  font-style: italic;
  line-height: 1.15;
}

/* A window that's taller than it's wide has the cards above and below the farm. */
@media (max-aspect-ratio: 1/1) {
  main {
    grid-template:
      "header" auto
      "field" minmax(0, 1fr)
      "panel" auto
      / minmax(0, 1fr);
  }
}

/* Room is short. A media query can't use a variable, so src/panel.css repeats 52rem and 38rem. They
   must agree, so that the masthead and the card close up in the same windows. */
@media (max-aspect-ratio: 1/1), (max-width: 52rem), (max-height: 38rem) {
  :root {
    --margin: 0.6rem;
  }

  main > header.glass {
    flex-wrap: nowrap;
    padding-block: 0.3rem;
    padding-right: 0.3rem;
  }

  main > header nav {
    flex: none;
  }

  main > header button span {
    display: none;
  }

  h1 {
    font-size: 1.1rem;
  }
}

@media (max-aspect-ratio: 1/1) {
  main > header {
    margin: var(--margin) var(--margin) 0;
  }
}

/* A phone is on its side. This must agree with the 22rem in src/panel.css. */
@media (max-height: 22rem) {
  :root {
    --margin: 0.4rem;
  }
}

/* In a high contrast theme, the look lets a pressed button keep the page's own colors, so those
   have to give way here. */
@media (forced-colors: active) {
  :root {
    --glass: Canvas;
  }

  main .glass button[aria-pressed="true"],
  main .glass button[aria-pressed="true"]:hover {
    outline-color: CanvasText;
    background: Highlight;
  }

  .glass button:not(.primary) {
    border-color: ButtonText;
  }

  .glass button:is(:disabled, [aria-disabled="true"]) {
    border-color: GrayText;
    color: GrayText;
    opacity: 1;
  }
}
