h3 {
  display: flex;
  align-items: center;
  justify-content: space-between;
  margin: 0 0 0.2rem;
  color: var(--aligned);
  font-size: 1.1rem;
}

.caught {
  color: var(--alarm);
}

p {
  margin: 0;
}

.result h3 {
  font-size: 1rem;
}

ol {
  display: flex;
  gap: 2px;
  max-width: 26rem;
  margin: 0;
  padding: 0;
  container-type: inline-size;
}

li {
  display: grid;
  flex: 1;
  justify-items: center;
  margin: 0;
  padding-bottom: 0.25rem;
  border-radius: 0.3rem;
  background: rgb(var(--shade) / 0.5);
}

li .stars {
  font-size: 3.3cqi;
}

.stars {
  display: inline-flex;
  gap: 0.1em;
  color: rgb(255 255 255 / 0.3);
}

.stars > span {
  display: flex;
}

.stars :global(svg) {
  width: 1.15em;
  height: 1.15em;
}

.earned :global(svg) {
  color: var(--rightward);
  fill: currentColor;
}

/* Under the farm, the heading and two lines have to fit a box that's made for three plain lines. */
@media (max-aspect-ratio: 1/1) {
  h3 {
    margin-bottom: 0;
  }
}

/* An earned star is still solid, and any other is an outline. */
@media (forced-colors: active) {
  .stars,
  .earned :global(svg) {
    color: inherit;
  }
}

@media (prefers-reduced-motion: no-preference) {
  .verdict .earned {
    animation: pop 450ms cubic-bezier(0.3, 1.8, 0.5, 1) backwards;
  }

  .verdict .earned:nth-child(2) {
    animation-delay: 180ms;
  }

  .verdict .earned:nth-child(3) {
    animation-delay: 360ms;
  }
}

@keyframes pop {
  from {
    scale: 0;
  }
}
