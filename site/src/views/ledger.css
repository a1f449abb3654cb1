.ledger { display: grid; gap: 0.5rem; font-variant-numeric: tabular-nums; }
h3 { margin: 0; font: 600 0.95rem var(--font-sans); }
small { font-weight: 400; color: var(--muted-foreground); }

.bar { display: flex; height: 0.7rem; overflow: hidden; border-radius: 1rem; background: var(--muted); }
.caught { background: var(--caught); }
.escaped { background: var(--escaped); }
.stranded { background: var(--stranded); }
.swimming { background: var(--swimming); }

ul { margin: 0; padding: 0; }
li { display: flex; align-items: center; gap: 0.5rem; margin: 0; font-size: 0.9rem; line-height: 1.6; }
li i { width: 0.65rem; height: 0.65rem; border-radius: 50%; }
li b { margin-left: auto; }
