.handles {
  position: absolute;
  top: 0;
  left: 0;
  isolation: isolate;
}

/* The parts of all the buttons are stacked together: diamonds, then dials, letters and arrows. So
   neither a pair nor a button may have a transform, a clip or an opacity, which would make it a
   stack of its own. */
.pair {
  position: absolute;
  display: flex;
  pointer-events: none;
}

.handle {
  position: relative;
  flex: 1;
  height: 100%;
  min-width: 0;
  padding: 0;
  border: 0;
  background: none;
  font-size: inherit;
  opacity: 1;
  outline: none;
  cursor: pointer;
  touch-action: manipulation;
  -webkit-tap-highlight-color: transparent;
}

.left {
  --half-diamond: polygon(100% 0, 100% 100%, 0 50%);
}

.right {
  --half-diamond: polygon(0 0, 0 100%, 100% 50%);
}

.handle::before {
  content: "";
  position: absolute;
  inset: 0;
  clip-path: var(--half-diamond);
  pointer-events: auto;
}

.outline {
  position: absolute;
  top: 50%;
  width: 1px;
  height: 1px;
  overflow: visible;
  opacity: 0;
}

.dial {
  z-index: 1;
}

.letter {
  z-index: 2;
}

.left .outline {
  left: 100%;
  clip-path: polygon(0 0, 0 100vh, -100vw 0);
}

.right .outline {
  left: 0;
  clip-path: polygon(0 0, 0 100vh, 100vw 0);
}

/* A browser moves a tap onto a nearby target whose box is smaller than the finger. The stroke
   can't be pressed, and only makes the box too large for that. */
ellipse {
  stroke: black;
  stroke-width: 80px;
  pointer-events: fill;
}

.arrow-frame {
  position: absolute;
  inset: 0;
  z-index: 3;
  display: flex;
  align-items: center;
  padding: 0 0.3em;
  clip-path: var(--half-diamond);
}

.left .arrow-frame {
  justify-content: end;
}

.handle[aria-disabled="true"] {
  cursor: default;
}

.handle[aria-disabled="true"] .arrow-frame {
  opacity: 0.45;
}

.arrow {
  display: grid;
  flex: none;
  place-items: center;
  width: 1em;
  height: 1em;
  border-radius: 50%;
  background: var(--ink);
  color: var(--paper);
  opacity: 0;
  transition: opacity 120ms, background 120ms;
}

.arrow :global(svg) {
  width: 0.64em;
  height: 0.64em;
  stroke-width: 3;
}

.pair:has(.aimed) .arrow {
  opacity: 0.85;
}

.pair .handle:is(.aimed, .beckoning) .arrow {
  color: var(--ink);
  opacity: 1;
}

.left:is(.aimed, .beckoning) .arrow {
  background: var(--leftward);
}

.right:is(.aimed, .beckoning) .arrow {
  background: var(--rightward);
}

.handle:focus-visible .arrow {
  opacity: 1;
  outline: 2px solid white;
}

/* An arrow can be pressed only while it shows. A tap that takes the focus ends the preview, and
   the arrow has to outlast that to get its click. */
:is(.pair:has(.aimed), .beckoning, .handle:focus-visible) .arrow,
.arrow:active {
  pointer-events: auto;
}

@media (prefers-reduced-motion: no-preference) {
  .beckoning:not(.aimed) .arrow {
    animation: beckon 650ms ease-in-out infinite alternate;
  }
}

@keyframes beckon {
  to {
    transform: scale(1.25);
  }
}
