.tools { display: grid; gap: 0.75rem; }

.tool-row { display: grid; grid-template-columns: repeat(5, 1fr); gap: 0.35rem; }
.tool-row button { flex-direction: column; gap: 0.2rem; height: auto; padding: 0.5rem 0; font-size: 0.8rem; }
.tool-row [aria-pressed="true"] { border-color: var(--caught); color: var(--caught); background: #e9b4551f; }

.settings { display: grid; gap: 0.5rem; align-content: start; min-height: 10.75rem; }
.settings p { font-size: 0.82rem; line-height: 1.35; color: var(--muted-foreground); }
.settings .lesson { font-size: 0.9rem; color: var(--foreground); }

.gap { display: flex; gap: 0.75rem; align-items: center; white-space: nowrap; }
.gap input { flex: 1; }

.sieve { display: grid; grid-template-columns: repeat(6, 1fr); gap: 2px; margin: 0; padding: 0; }
.sieve li {
  display: grid;
  grid-template-rows: 2rem;
  place-items: center;
  margin: 0;
  padding: 0.2rem 0;
  border-radius: 0.35rem;
  font-size: 0.72rem;
  line-height: 1.25;
  color: var(--escaped);
  background: color-mix(in srgb, currentColor 12%, transparent);
}
.sieve .held { color: var(--caught); }
.sieve span { color: var(--foreground); }
.sieve i { aspect-ratio: 1; border-radius: 50%; background: currentColor; }

.budget { display: flex; align-items: center; gap: 0.1rem; }
.budget label { flex: 1; margin-right: 0.5rem; font-size: 0.85rem; }
