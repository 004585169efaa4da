figure :global(.plan-species) { width: 45%; }
.track { display: flex; height: 0.6rem; }
.track i { transition: width var(--ease); }
