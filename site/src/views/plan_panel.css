.halves { display: grid; grid-template-columns: minmax(0, 1fr); gap: 1rem 2.5rem; }
@media (width >= 50rem) { .halves { grid-template-columns: repeat(2, minmax(0, 1fr)); } }
.empty { justify-content: center; align-content: center; }
