.year-end { display: grid; place-items: center; }
.year-end :global(svg) { width: 60%; height: auto; }
