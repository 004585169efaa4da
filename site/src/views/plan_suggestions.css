#suggestions { display: flex; flex-wrap: wrap; align-items: center; gap: 0.5rem; }
button { min-height: 44px; }
p { margin: 0; font-size: 0.875rem; }
@media (width < 30rem) { button { flex: auto; } }
