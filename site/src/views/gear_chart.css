figure { display: flex; flex-direction: column; }
.gears { display: grid; flex: 1; gap: 0.4rem; }

.gear {
  display: grid; grid-template-columns: 1fr auto; align-content: center; gap: 0.3rem;
  padding: 0.45rem 0.6rem; text-align: start; cursor: pointer;
  border: 1px solid var(--rule); border-radius: var(--radius);
}
.name { font-size: 0.85rem; font-weight: 600; }
.bar { grid-column: 1 / -1; height: 1.1rem; transition: width var(--ease), opacity var(--ease); }

.gear:hover { border-color: var(--foreground); }
.gear[aria-pressed="true"] { border-color: var(--foreground); box-shadow: 0 0 0 1px var(--foreground); }
.has-picks [aria-pressed="false"] .bar { opacity: var(--unpicked); }
