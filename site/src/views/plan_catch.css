figure :global(.plan-species) { width: 45%; }
.track { display: flex; height: 0.6rem; }
.track i { transition: width var(--ease); }

/* A phone has room for all four columns if they're close together. */
@media (width < 66rem) {
  figure :global(:is(th, td)) { padding-inline: 0.2rem; }
  figure :global(.plan-species) { width: 30%; }
}
