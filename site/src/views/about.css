.masthead { display: flex; flex-wrap: wrap; align-items: center; gap: 0.4rem; }
hgroup { display: flex; flex: 1 1 20rem; flex-wrap: wrap; align-items: baseline; gap: 0 1rem; }
h1 { font-size: 1.65rem; color: #ffe9bd; }
hgroup p { margin: 0; font-size: 0.85rem; }

.about { width: min(38rem, 100vw - 2rem); max-width: none; }
h2 { font: 700 1.4rem var(--font-heading); outline: none; }
h2 + p { color: inherit; }
li + li { margin-top: 0.5rem; }
b { color: var(--caught); }
