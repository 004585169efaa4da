aside {
  --panel: var(--deep);
  position: sticky; bottom: 0; z-index: 2; color-scheme: dark;
  display: grid; grid-template-columns: minmax(0, 1fr) auto; align-items: center; gap: 0.3rem 1.25rem;
  padding: 0.5rem var(--page-inset); color: #fff; background: var(--deep); outline: none;
}
#choices { display: flex; align-items: center; gap: 0.35rem; min-height: 2rem; overflow-x: auto; scrollbar-width: thin; }
.outcome { display: flex; grid-area: 1 / 1 / auto / -1; align-items: center; justify-content: space-between; gap: 0.75rem; }
#summary { display: flex; align-items: center; gap: 0.5rem; margin: 0; }
#summary :global(.fish) { width: 2.2rem; }
.everything { color: #c3d6e2; white-space: nowrap; }

button {
  display: inline-flex; flex: none; align-items: center; gap: 0.25rem; width: auto; padding: 0.2rem 0.65rem;
  font-size: 0.82rem; color: inherit; white-space: nowrap; border-radius: 1rem; cursor: pointer;
  outline-offset: -2px;
}
.choice { background: #ffffff26; }
.undo, .restart { border: 1px solid #ffffff73; }
button:enabled:hover { background: #ffffff40; }
button:disabled { opacity: 0.45; cursor: default; }

@media (width >= 66rem) {
  aside { grid-template-columns: minmax(0, 1fr) auto auto; }
  #choices { flex-wrap: wrap; }
  .outcome { grid-area: auto; }
}

@media print { aside { position: static; } }
