#suggestions { display: flex; flex-wrap: wrap; align-items: center; gap: 0.5rem; }
button { min-height: 44px; }
@media (width < 30rem) { button { flex: auto; } }
