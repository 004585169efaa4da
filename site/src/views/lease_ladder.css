h3 small { font-size: inherit; font-weight: 400; color: var(--muted-foreground); }
ol { display: grid; gap: 0.3rem; margin: 0.5rem 0 0; padding: 0; list-style: none; }
li { margin: 0; }
p { margin: 0.5rem 0 0; }

button {
  display: grid; grid-template-columns: 1fr auto; gap: 0 1rem; width: 100%; padding: 0.35rem 0.7rem;
  text-align: start; white-space: normal; line-height: 1.35; cursor: pointer;
  border: 1px solid var(--rule); border-radius: var(--radius);
}
button strong { grid-row: span 2; font-variant-numeric: tabular-nums; }
button small { color: var(--muted-foreground); }
button:hover { border-color: var(--foreground); }
button[aria-pressed="true"] { border-color: var(--foreground); box-shadow: 0 0 0 1px var(--foreground); }
