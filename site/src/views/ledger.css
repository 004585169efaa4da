.species { display: inline-flex; align-items: center; gap: 0.5rem; vertical-align: middle; }
.species :global(.fish) { width: 2.1rem; }
section :global(.ledger-remaining) { font-weight: 700; }
