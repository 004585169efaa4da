figure { display: flex; flex-direction: column; }
.sea {
  position: relative; flex: auto; width: 100%; aspect-ratio: 10 / 7; container-type: inline-size; overflow: hidden;
  background: light-dark(#e3f0f2, #1d3a4b); border-radius: var(--radius);
}
.seabed { position: absolute; inset: 0; width: 100%; height: 100%; }
.deeper { fill: light-dark(#1f6f9a1f, #04101c47); stroke: light-dark(#1f6f9a38, #8cc4e41f); stroke-width: 0.7; }
.land { fill: light-dark(#eadfbf, #4a4a38); stroke: light-dark(#b5a574, #74735a); stroke-linejoin: round; }
.harbour { fill: var(--foreground); }

.ground {
  position: absolute; display: grid; grid-template-rows: 19cqw auto; place-items: center; gap: 0;
  width: max-content; padding: 0; background: none; translate: -50% -9.5cqw; cursor: pointer;
}
.catch { border-radius: 50%; transition: width var(--ease), opacity var(--ease); }
.name {
  padding: 0 0.4rem; font-size: clamp(0.68rem, 3cqw, 0.85rem); font-weight: 600; line-height: 1.5;
  background: color-mix(in srgb, var(--panel) 80%, transparent); border-radius: 1rem;
}
.name small { font-size: inherit; font-weight: 400; color: inherit; }

.ground:hover .catch, [aria-pressed="true"] .catch { box-shadow: 0 0 0 2px var(--foreground); }
[aria-pressed="true"] .name { background: var(--foreground); color: var(--panel); }
.has-picks [aria-pressed="false"] .catch { opacity: var(--unpicked); }
