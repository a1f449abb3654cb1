@import "stet/look";

@palette { color: #e9b455; gray: warm }

:root {
  --font-heading: "Iowan Old Style", "Palatino Linotype", Georgia, "Liberation Serif", serif;
  --caught: #f2be5c;
  --escaped: #7fd6c8;
  --stranded: #ff8a70;
  --swimming: #9fb4d0;
  --swept: #cfaaff;
  --died: #f4f0e6;
  --washed-out: #8fd3ff;
}

.game {
  max-width: 96rem;
  margin: 0 auto;
  padding: 0.75rem 1.25rem 1.5rem;
}

h1 { font-size: 1.6rem; }

.board {
  display: grid;
  grid-template-columns: minmax(0, 1fr) 21rem;
  grid-template-rows: auto 1fr;
  gap: 0.5rem 1rem;
  align-items: start;
  margin: 0;
  padding: 0.75rem 0 0;
}

.report { grid-column: 1 / -1; display: grid; gap: 0.5rem; min-width: 0; }
.report h2 { margin: 0.5rem 0 0; }
.report mark { padding: 0.1rem 0.4rem; border-radius: 0.3rem; font-weight: 600; color: #1d1710; background: var(--stranded); }
.report p { font-size: 0.85rem; }

aside { grid-row: span 2; display: grid; gap: 0.75rem; padding: 1rem; border-radius: 0.75rem; background: var(--card); }

.stage { display: grid; gap: 0.6rem; min-width: 0; }

.map-bar { display: flex; flex-wrap: wrap; align-items: center; gap: 0.5rem 1rem; min-height: 2.4rem; }
.playback { display: flex; gap: 0.35rem; }
.playback button:first-child { min-width: 5.2rem; }

/* On a phone this keeps the yes out from under a second tap on "Remove everything". */
.confirm-buttons { justify-content: start; padding-inline-end: 1.5rem; }

/* In one column, the challenge goes above the map and the tools just under it. */
@media (width < 60rem) {
  .game { padding-inline: 0.75rem; }
  .board { grid-template: none / minmax(0, 1fr); gap: 0.75rem; }
  aside { display: contents; }
  .brief { order: -1; }
}

/* With its headings on two lines, all of the table of meals fits a phone. */
@media (width < 44rem) {
  .food :is(th, td) { padding-inline: 0.35rem; }
  .food th { white-space: normal; }
}
