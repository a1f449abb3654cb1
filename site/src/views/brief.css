.brief, .verdict { display: grid; gap: 0.4rem; }
h2 { margin: 0; font: 700 1.45rem var(--font-heading); }
h3 { margin: 0; }
p { font-size: 0.9rem; line-height: 1.4; }

.brief { padding-bottom: 0.75rem; border-bottom: 1px solid var(--border); }
.brief h3 {
  margin-top: 0.3rem;
  font: 600 0.7rem var(--font-sans);
  letter-spacing: 0.08em;
  text-transform: uppercase;
  color: var(--muted-foreground);
}

ul { margin: 0; padding: 0; }
li { display: flex; align-items: center; gap: 0.45rem; margin: 0; padding: 0.15em 0; font-size: 0.88rem; line-height: 1.3; }
li :global(svg) { flex: none; }
.met, .won { color: var(--escaped); }
.won { position: relative; }
.missed { color: var(--stranded); }

.verdict {
  --tone: var(--escaped);
  padding: 0.75rem;
  border-radius: 0.5rem;
  background: color-mix(in srgb, var(--tone) 13%, transparent);
}
.verdict.lost { --tone: var(--stranded); }
.verdict h3 { font-size: 1rem; color: var(--tone); }
