figure { display: flex; flex: 1; flex-direction: column; }

/* The margins line the plot up with the travel of the slider's thumb below it. */
.plot {
  position: relative; flex: 1; min-height: 8rem; margin: 0.4rem 8px 0 calc(3rem + 8px);
  font-size: 0.72rem; color: var(--muted-foreground); border-block: 1px solid var(--rule);
}
.plot > * { position: absolute; }
.top, .bottom { right: calc(100% + 0.6rem); }
.top { top: 0; translate: 0 -50%; }
.bottom { bottom: 0; translate: 0 50%; }

/* The drawing is flipped, so that its heights are measured up from the bottom. */
svg { inset: 0; width: 100%; height: 100%; overflow: visible; scale: 1 -1; }
path { fill: none; stroke-width: 2.5; stroke-linejoin: round; vector-effect: non-scaling-stroke; transition: d var(--ease); }
.gain { fill: var(--species); opacity: 0.13; }
.landings { stroke: var(--species); }
path.cost { stroke: var(--foreground); stroke-width: 1.5; }
i.cost { background: var(--foreground); }

.unused { inset-block: 0; right: 0; container-type: inline-size; background: color-mix(in srgb, var(--rule) 45%, transparent); }
.unused span { display: block; padding: 0.5rem 0.4rem; }
@container (width < 3.5rem) { .unused span { display: none; } }

.chosen { inset-block: 0; border-left: 1px dashed var(--muted-foreground); }
.chosen i {
  position: absolute; width: 0.75rem; height: 0.75rem; translate: -50% 50%;
  border: 2px solid var(--panel); border-radius: 50%;
}
