header { display: flex; align-items: center; gap: 1rem; }
header :global(.fish) { width: clamp(4rem, 8vw, 6.5rem); }
h2 { font-size: clamp(1.5rem, 2.4vw, 2.1rem); line-height: 1.15; }
hgroup p { margin: 0.2rem 0 0; font-size: 1rem; color: var(--muted-foreground); }
hgroup strong { color: var(--foreground); }

figure ul { display: grid; gap: 0.3rem; margin: 0; padding: 0; list-style: none; }
li { display: grid; grid-template-columns: 2.1rem 4.2rem 1fr 4.6rem; gap: 0.5rem; align-items: center; }
.track { display: flex; height: 0.95rem; }
.track i { transition: width var(--ease); }
.amount { text-align: end; font-variant-numeric: tabular-nums; }

footer { font-size: 0.82rem; color: var(--muted-foreground); }
footer p { margin: 0; }
.caution { display: flex; align-items: center; gap: 0.35rem; }
