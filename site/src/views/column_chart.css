.plot, .ticks { display: grid; grid-template-columns: repeat(var(--columns), minmax(0, 1fr)); }
.plot {
  height: 10.5rem; border-bottom: 1px solid var(--muted-foreground); outline: none;
  cursor: crosshair; user-select: none; touch-action: pan-y;
}

.column { display: flex; align-items: end; padding: 1.1rem 2px 0; }
.column:hover, .is-brushed .picked { background: var(--selected); }
.bar {
  --stack-direction: column-reverse;
  position: relative; flex: 1; transition: height var(--ease), opacity var(--ease);
}
.bar small { position: absolute; inset: auto -2px 100%; font-size: 0.68rem; text-align: center; }
.column:not(.picked) .bar :global(.mix) { opacity: var(--unpicked); }

.ticks { margin-top: 0.15rem; font-size: 0.7rem; color: var(--muted-foreground); text-align: center; }

/* A depth is written at the edge between two bands, and there's room for every other one. */
.by-depth .ticks span { translate: -50%; }
.by-depth .ticks span:nth-child(even) { visibility: hidden; }

/* This puts the thumbs on either side of the middle of a column. */
.thumbs { margin: 0 calc(50% / var(--columns) - 16px); }
