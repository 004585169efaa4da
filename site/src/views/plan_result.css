#plan-result { display: grid; grid-template-columns: minmax(0, 1fr); align-content: start; gap: 0.7rem; outline: none; }
header { display: flex; align-items: center; gap: 0.8rem; }
header :global(.fish) { width: 3.5rem; }
h3 { font-family: var(--font-heading); font-size: 1.35rem; line-height: 1.2; }
p { margin: 0; }
hgroup p { font-size: 0.875rem; color: var(--muted-foreground); }

.uncounted { display: flex; align-items: center; gap: 0.5rem; font-size: 0.82rem; }

#lack {
  display: flex; flex-wrap: wrap; align-items: center; justify-content: space-between; gap: 0.4rem 0.6rem;
  padding: 0.5rem 0.7rem; background: var(--selected); border-radius: var(--radius);
}
#lack button { min-height: 44px; }
#plan-figures .danger { color: var(--destructive); }
