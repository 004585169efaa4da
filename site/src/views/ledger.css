.species { display: inline-flex; align-items: center; gap: 0.5rem; vertical-align: middle; }
.species :global(.fish) { width: 2.1rem; }
section :global(.ledger-remaining) { font-weight: 700; }

/* A field and the figures beside it stay where they are while it's typed in. */
section :global(table) { table-layout: fixed; }
section :global(td) { vertical-align: baseline; }
