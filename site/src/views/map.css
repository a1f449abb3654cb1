.map { margin: 0; min-width: 0; }

canvas { display: block; width: 100%; aspect-ratio: 1032 / 558; border-radius: 0.75rem; }

/* `can_draw_on` in state/drag.stet reads touch-action. Only pinch-zoom lets one finger draw. */
.building canvas { cursor: crosshair; touch-action: pinch-zoom; }

/* The cursor is painted on the canvas. This unseen point stands in for it, to be scrolled to. */
.sheet { position: relative; }
#cursor { position: absolute; scroll-margin: 2.5rem; }

/* There's room for two lines, so that what's below stays put as the pointer moves. */
figcaption {
  display: flex;
  justify-content: space-between;
  align-items: center;
  gap: 1rem;
  min-height: 2.4rem;
  padding-top: 0.3rem;
  color: #fff6e2;
}

.caption { flex: none; font: 1rem var(--font-heading); }
figcaption :global(.inspector) { margin: 0; font-size: 0.82rem; line-height: 1rem; }

.swipe { display: none; }

/* On a phone the map is too small to tap or read, so it scrolls unless the years are playing. */
@media (width < 44rem) {
  .viewport { overflow-x: auto; border-radius: 0.75rem; }
  .still .sheet { min-width: 44rem; }
  .still .swipe { display: block; margin-bottom: 0.3rem; font-size: 0.8rem; }

  /* This is also how `can_draw_on` in state/drag.stet knows that a finger scrolls here. */
  .still canvas { touch-action: manipulation; }

  /* The viewport would cut off a focus ring that lay outside the canvas. */
  canvas:focus-visible { outline-offset: -3px; }

  /* Here a pond's description can take a third line. */
  figcaption { display: grid; gap: 0.2rem; align-content: start; min-height: 4.8rem; padding-top: 0.4rem; }
}
