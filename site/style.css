@import "stet/look";

@palette { color: #e9b455; gray: warm }

:root {
  --font-heading: "Iowan Old Style", "Palatino Linotype", Georgia, "Liberation Serif", serif;
}

.game {
  max-width: 96rem;
  margin: 0 auto;
  padding: 0.75rem 1.25rem 1.5rem;
}

h1 { font-size: 1.6rem; }

.stage { display: grid; gap: 0.6rem; min-width: 0; }

.map canvas {
  display: block;
  width: 100%;
  aspect-ratio: 1032 / 558;
  border-radius: 0.75rem;
}
