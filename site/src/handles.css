.handles {
  position: absolute;
  top: 0;
  left: 0;
}

.pair {
  position: absolute;
  display: flex;
  translate: -50% -50%;
  pointer-events: none;
}

.handle {
  display: flex;
  flex: 1;
  align-items: center;
  height: 100%;
  min-width: 0;
  padding: 0 0.3em;
  border: 0;
  background: none;
  font-size: inherit;
  outline: none;
  cursor: pointer;
  pointer-events: auto;
  touch-action: manipulation;
  -webkit-tap-highlight-color: transparent;
}

.handle.left {
  justify-content: end;
  clip-path: polygon(100% 0, 100% 100%, 0 50%);
}

.handle.right {
  justify-content: start;
  clip-path: polygon(0 0, 0 100%, 100% 50%);
}

.handle[aria-disabled="true"] {
  cursor: default;
}

.handle span {
  display: grid;
  flex: none;
  place-items: center;
  width: 1em;
  height: 1em;
  border-radius: 50%;
  background: #16303c;
  color: #fbf8ef;
  opacity: 0;
  transition: opacity 120ms, background 120ms;
}

.handle :global(svg) {
  width: 0.64em;
  height: 0.64em;
  stroke-width: 3;
}

.pair:has(.aimed) span {
  opacity: 0.85;
}

.pair .handle:is(.aimed, .beckoning) span {
  color: #16303c;
  opacity: 1;
}

.left:is(.aimed, .beckoning) span {
  background: var(--leftward);
}

.right:is(.aimed, .beckoning) span {
  background: var(--rightward);
}

.handle:focus-visible span {
  opacity: 1;
  outline: 2px solid white;
}

@media (prefers-reduced-motion: no-preference) {
  .beckoning:not(.aimed) span {
    animation: beckon 650ms ease-in-out infinite alternate;
  }
}

@keyframes beckon {
  to {
    transform: scale(1.25);
  }
}
