.species { display: inline-flex; align-items: center; gap: 0.5rem; vertical-align: middle; }
.species :global(.fish) { width: 2.1rem; }
section :global(.ledger-remaining) { font-weight: 700; }

/* A field and the figures beside it stay where they are while it's typed in. */
section :global(table) { table-layout: fixed; }
section :global(td) { vertical-align: baseline; }

/* A heading wraps, and is never shortened. */
section :global(th span) { min-width: auto; overflow: visible; white-space: normal; text-align: end; }

/* Here the rows aren't cards, and equal columns would have no room for a species or a field. */
@media (48rem < width < 66rem) {
  section :global(table :is(th, td)) { padding-inline: 0.4rem; }
  section :global(th button) { gap: 2px; }
  section :global(th:nth-child(-n + 2)) { width: 17%; }
  section :global(th:is(:nth-child(3), :nth-child(5))) { width: 12%; }
  section :global(th:nth-child(4)) { width: 15%; }
}
