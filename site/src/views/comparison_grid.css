section { container-type: inline-size; }
.tiles { display: grid; grid-template-columns: repeat(5, minmax(0, 1fr)); gap: 0.3rem; }
.gear, .ground { font-size: 0.78rem; font-weight: 600; line-height: 1.2; }
.gear { align-self: end; padding-inline: 0.35rem; }
.ground { grid-column: 1 / -1; align-self: center; margin-top: 0.35rem; }
.corner { display: none; }

.tile {
  position: relative; display: grid; place-content: center start; justify-items: start; gap: 0; min-height: 3.5rem;
  padding: 0.3rem 0.35rem 0.7rem; overflow: hidden; line-height: 1.3; text-align: start;
  background: color-mix(in srgb, var(--species) 11%, transparent);
  border: 1px solid transparent; border-radius: 0.4rem;
}
button.tile { cursor: pointer; }
button.tile:hover { border-color: var(--foreground); }
.tile[aria-pressed="true"] { border-color: var(--foreground); box-shadow: 0 0 0 1px var(--foreground); }
.tile strong { font-size: clamp(0.72rem, 3cqw, 0.95rem); white-space: nowrap; }
.tile .hatched { position: absolute; inset: auto auto 0 0; height: 0.5rem; transition: width var(--ease); }
.species { display: flex; align-items: center; gap: 0.3rem; font-size: 0.72rem; }
.species :global(.fish) { display: none; width: 1.6rem; }

.thin { background: none; border: 1px dashed var(--input); }
.thin strong { font-weight: 400; }
.blank { place-content: center; padding: 0; font-size: 0.72rem; color: var(--muted-foreground); border-color: var(--rule); }

#advice { margin: 0; }

@container (width > 28rem) {
  .tiles { flex: 1; grid-template-rows: auto repeat(7, 1fr); grid-template-columns: auto repeat(5, minmax(0, 1fr)); }
  .ground { grid-column: auto; margin: 0 0.3rem 0 0; }
  .corner { display: block; }
}

@container (width > 34rem) {
  .species :global(.fish) { display: block; }
  .tile:not(.blank) { padding-inline: 0.5rem; }
}
