#plan-days { container-type: inline-size; display: grid; align-content: start; gap: 0.6rem; }
header { display: flex; flex-wrap: wrap; align-items: baseline; justify-content: space-between; gap: 0 1rem; }
h3 small { font-weight: 400; }
p { margin: 0; font-size: 0.82rem; }

/* This is as wide for any number of days, so that the header doesn't wrap as they're typed. */
.planned { flex: 1 0 11.5em; text-align: end; font-variant-numeric: tabular-nums; }

.used { display: block; height: 0.3rem; margin-block: 0.3rem 0.45rem; background: var(--rule); }
.used i { display: block; height: 100%; background: var(--primary); transition: width var(--ease); }

.fields { display: grid; grid-template-columns: repeat(3, minmax(0, 1fr)); gap: 0.1rem 0.5rem; }
@container (width > 35rem) { .fields { grid-template-columns: repeat(6, minmax(0, 1fr)); } }

label { display: grid; gap: 0.1rem; margin: 0; font-size: 0.78rem; white-space: nowrap; }

/* The field is a finger's height, and a phone zooms in on any smaller text. */
label :global(input) { width: 100%; min-height: 44px; font-size: max(1rem, 16px); text-align: end; color: var(--muted-foreground); }
.sailed :global(input) { font-weight: 700; color: var(--foreground); background: var(--selected); }
.thin :global(input) { border-style: dashed; }

/* This is as tall with no mark, so that a brush doesn't move the fields. */
label small { min-height: 1lh; font-size: 0.72rem; }
.thin.sailed small { font-weight: 600; color: var(--warning); }

.refusal { grid-column: 1 / -1; order: 1; margin: 0; }
