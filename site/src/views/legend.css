.legend { display: flex; flex-wrap: wrap; gap: 0.2rem 1rem; margin: 0 0 0 auto; padding: 0; }
li { display: flex; align-items: center; gap: 0.4rem; margin: 0; font-size: 0.88rem; font-variant-numeric: tabular-nums; }
i { width: 1rem; height: 1rem; }

.caught { background: var(--caught); border-radius: 50%; }
.stranded { background: var(--stranded); clip-path: polygon(50% 0, 100% 50%, 50% 100%, 0 50%); }
.swept { background: var(--swept); clip-path: polygon(0 15%, 70% 15%, 100% 50%, 70% 85%, 0 85%, 15% 50%); }
.died { background: var(--died); clip-path: inset(8%); }
.washed-out { background: var(--washed-out); clip-path: polygon(50% 0, 91% 43%, 91% 80%, 70% 100%, 30% 100%, 9% 80%, 9% 43%); }
