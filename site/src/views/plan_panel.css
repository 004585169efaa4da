.halves { display: grid; grid-template-columns: minmax(0, 1fr); gap: 1rem 2.5rem; }
@media (width >= 50rem) { .halves { grid-template-columns: repeat(2, minmax(0, 1fr)); } }
.empty { justify-content: center; align-content: center; }

/* Where the result is below the fields, this keeps its gist in sight while they're filled in. */
#plan-gist {
  position: sticky; top: 0; z-index: 1; margin: 0 0 0.6rem; padding: 0.4rem 0.6rem;
  font-size: 0.82rem; white-space: nowrap; background: var(--selected); border-radius: var(--radius);
}
@media (width >= 50rem) { #plan-gist { display: none; } }
.halves :global(input) { scroll-margin-top: 6rem; }
