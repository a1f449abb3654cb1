.years { display: grid; grid-template-columns: repeat(auto-fit, minmax(6.8rem, 1fr)); gap: 0.5rem; }
p { margin-top: 0.4rem; font-size: 0.8rem; color: var(--muted-foreground); }

h3 { margin: 0 0 0.25rem; font: 600 0.82rem var(--font-sans); }
h3 span { font-weight: 400; color: var(--muted-foreground); }

.seasons { display: grid; grid-template-columns: repeat(4, 1fr); gap: 1px; overflow: hidden; border-radius: 0.5rem; }

button { position: relative; height: 4.75rem; padding: 0; border-radius: 0; background: var(--muted); outline-offset: -3px; }
button:hover { filter: brightness(1.2); }
button > * { position: absolute; inset: auto 0 0; text-align: center; }
button span { font-size: 0.7rem; line-height: 1rem; color: #fff; }
button b { inset: 0.1rem 0 auto; font-size: 0.9rem; color: var(--caught); }
[aria-current="true"]::after { content: ""; position: absolute; inset: 0; border: 2px solid #fff6e2; border-radius: 0.5rem; }

.meals { display: grid; grid-template-columns: repeat(4, minmax(0, 1fr)); gap: 1px; margin: 0.2rem 0 0; padding: 0; }
.meals li {
  position: relative;
  display: flex;
  justify-content: center;
  align-items: center;
  gap: 0.15rem;
  height: 1.4rem;
  margin: 0;
  border-radius: 0.3rem;
  font-size: 0.85rem;
  font-weight: 600;
}
.meals :global(svg) { width: 0.7rem; height: 0.7rem; opacity: 0.7; }
.meals .hungry { color: #1d1710; background: var(--stranded); }

.year { container-type: inline-size; }
@container (width < 13rem) { .long { display: none; } }
@container (width >= 13rem) { .short { display: none; } }

i { border-top: 2px solid #ffffff66; }
.drought { background: #8a6a3a; }
.low { background: #2d7f86; }
.high { background: #27709b; }
.flood { background: #6558b0; }
