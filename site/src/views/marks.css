.mix {
  display: flex; flex-direction: var(--stack-direction, row); width: 100%; height: 100%;
  border-radius: 2px; overflow: hidden;
}
.mix i { flex-basis: 0; }

.ring { display: block; width: 100%; }
.hub { fill: var(--panel); }
.arc {
  fill: none; stroke: var(--species); stroke-width: 22; rotate: -90deg;
  transition: stroke-dasharray var(--ease), stroke-dashoffset var(--ease);
}
