.caution { display: flex; align-items: center; gap: 0.35rem; margin: 0; font-size: 0.82rem; }
