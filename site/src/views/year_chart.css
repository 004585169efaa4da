figure { display: flex; flex: 1; flex-direction: column; }
.plot { position: relative; flex: 1; min-height: 11.5rem; margin: 0.3rem 4.3rem 1.3rem 2.1rem; font-size: 0.72rem; }
.plot > * { position: absolute; }

/* The drawing is flipped, so that its heights are measured up from the bottom. */
svg { inset: 0; width: 100%; height: 100%; overflow: visible; scale: 1 -1; }
path {
  fill: none; stroke: var(--species); stroke-width: 2; stroke-linejoin: round; stroke-linecap: round;
  vector-effect: non-scaling-stroke; transition: d var(--ease);
}
.stops .ahead { stroke-width: 4; }
.so-far { opacity: 0.6; }
.idle { stroke-dasharray: 1 5; }

.zone { inset-block: 0; container-type: inline-size; }
.zone span { display: block; padding: 0.2rem 0.4rem; }
.past { left: 0; text-align: end; color: var(--muted-foreground); background: color-mix(in srgb, var(--rule) 40%, transparent); }
.tied-up {
  right: 0; font-weight: 600; border-left: 2px solid var(--species);
  background: color-mix(in srgb, var(--species) 9%, transparent); transition: left var(--ease);
}
@container (width < 3rem) { .zone span { display: none; } }

.level { inset-inline: 0; border-top: 1px solid var(--rule); }
.level span { position: absolute; right: calc(100% + 0.35rem); translate: 0 -50%; color: var(--muted-foreground); }
.month { top: 100%; padding: 0.2rem 0.25rem 0; color: var(--muted-foreground); border-left: 1px solid var(--rule); }

.name {
  left: calc(100% + 0.3rem); padding-left: 0.3rem; line-height: 1; translate: 0 50%;
  border-left: 3px solid var(--species); transition: bottom var(--ease);
}
