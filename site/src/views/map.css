.map { position: relative; margin: 0; min-width: 0; }

canvas { display: block; width: 100%; aspect-ratio: 1032 / 558; border-radius: 0.75rem; }
.building canvas { cursor: crosshair; touch-action: none; }

figcaption {
  position: absolute;
  left: 0.6rem;
  bottom: 0.6rem;
  padding: 0.25rem 0.8rem;
  border-radius: 1rem;
  font: 1.05rem var(--font-heading);
  color: #fff6e2;
  background: #161412cc;
  pointer-events: none;
}
