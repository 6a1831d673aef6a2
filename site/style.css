@import "stet/look";

@palette { color: #ffc24b; gray: cool }

:root {
  --leftward: #b9a4ff;
  --rightward: #ffd35c;
  --radius: 0.7rem;
  --font-heading: "Iowan Old Style", "Palatino Linotype", Palatino, Georgia, serif;
}

body {
  background: #12354d;
}

main {
  position: relative;
  display: grid;
  grid-template:
    "header field" auto
    "panel field" minmax(0, 1fr)
    / 22.5rem minmax(0, 1fr);
  height: 100dvh;
  overflow: hidden;
}

canvas {
  position: absolute;
  inset: 0;
  width: 100%;
  height: 100%;
}

.field {
  grid-area: field;
}

main > header {
  grid-area: header;
  position: relative;
}
