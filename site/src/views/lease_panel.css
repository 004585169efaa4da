.amount { display: grid; grid-template-columns: 1fr auto; gap: 0.1rem; margin: -0.7rem 0 0 3rem; }
.amount > input { grid-column: 1 / -1; width: 100%; margin: 0; accent-color: var(--species); }
label { display: flex; align-items: center; gap: 0.45rem; margin: 0; }
label input { width: 5.5rem; text-align: end; }
small { font-size: 0.72rem; color: var(--muted-foreground); }
.danger { color: var(--destructive); }
.empty { flex: 1; justify-content: center; align-content: center; }
