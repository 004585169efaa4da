section { container-type: inline-size; }
section :global(.species) { display: grid; grid-template-columns: repeat(3, auto); gap: 0; margin: -0.5rem 0 0; }
@container (width > 34rem) { section :global(.species) { grid-template-columns: repeat(6, auto); } }
section :global([role="tab"]) { display: flex; align-items: center; justify-content: center; gap: 0.35rem; padding-inline: 0.4rem; }
section :global([role="tab"] .fish) { width: 1.7rem; }
section :global(.by-hand) { display: flex; flex: 1; flex-direction: column; gap: 1rem; padding: 0; }
#offer { margin: -0.3rem 0; font-size: 0.875rem; color: var(--muted-foreground); }

/* This is as tall with no button, so that the slider doesn't move as it's dragged. */
#obstacle { display: flex; align-items: center; gap: 0.6rem; min-height: 2.25rem; margin-block: -0.5rem; outline: none; }
#obstacle:has(button + button) { flex-wrap: wrap; }
#obstacle p { margin: 0; font-weight: 600; }
#obstacle button { flex: none; }

.amount { display: grid; grid-template-columns: 1fr auto; gap: 0.1rem; margin: -0.7rem 0 0 3rem; }
.slider { display: grid; grid-column: 1 / -1; }
.slider :global(input) { width: 100%; margin: 0; accent-color: var(--species); }
.refusal { grid-column: 1 / -1; margin: 0.2rem 0 0; }
label { display: flex; align-items: center; gap: 0.45rem; margin: 0; }
label :global(input) { width: 5.5rem; text-align: end; }
small { font-size: 0.72rem; color: var(--muted-foreground); }
#deal .danger { color: var(--destructive); }
.empty { flex: 1; justify-content: center; align-content: center; }
