.danger { font-size: 0.82rem; color: var(--destructive); }
.warning { margin: 0; font-size: 0.875rem; }
