#hint {
  display: flex; align-items: center; gap: 0.6rem; padding: 0.35rem 0.4rem 0.35rem 0.7rem;
  background: var(--selected); border-radius: var(--radius); outline: none;
}
p { flex: 1; margin: 0; }
button { flex: none; }
