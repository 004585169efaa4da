@import "stet/look";

@palette { color: #14607f }

:root {
  --font-heading: "Iowan Old Style", "Palatino Linotype", Palatino, Georgia, "Liberation Serif", serif;
  --radius: 0.5rem;
  --paper: light-dark(#f3efe6, #0c151c);
  --panel: light-dark(#fffefb, #15212b);
  --background: var(--panel);
  --rule: light-dark(#e2dccd, #273745);
  --deep: #0e2c40;
  --gutter: clamp(0.75rem, 2vw, 1.75rem);
  --page-inset: max(var(--gutter), 50% - 45rem);
  --unpicked: 0.28;
  --ease: 250ms ease-out;
}

@media (prefers-reduced-motion: reduce) { :root { --ease: 0s; } }

/* A species' class gives its color to the marks inside it. */
.species-cod { --species: light-dark(#d6482b, #f0694d); }
.species-haddock { --species: light-dark(#3b82c4, #5ba2e2); }
.species-plaice { --species: light-dark(#dfa11f, #edb843); }
.species-saithe { --species: light-dark(#2c9a85, #45bba4); }
.species-hake { --species: light-dark(#8c5cc2, #ad85e0); }
.species-monkfish { --species: light-dark(#7a6652, #b59d84); }
.species-none { --species: var(--muted-foreground); }

.fish { flex: none; fill: var(--species); }
.fish circle { fill: var(--panel); }
.solid { background: var(--species, var(--muted-foreground)); }
.hatched {
  --stripe: var(--species, var(--muted-foreground));
  background: repeating-linear-gradient(135deg, var(--stripe) 0 1.414px, transparent 1.414px 4.243px)
    color-mix(in srgb, var(--stripe) 12%, transparent);
}

/* The padding keeps whatever has the focus clear of the summary bar. */
html { scroll-padding-bottom: 8rem; }
html, body { background: var(--paper); }
h1, h2 { margin: 0; font-family: var(--font-heading); letter-spacing: -0.01em; }
h3 { margin: 0; font-family: var(--font-sans); font-size: 0.875rem; font-weight: 650; }

.masthead {
  display: flex; flex-wrap: wrap; align-items: center; justify-content: space-between; gap: 0.4rem 2rem;
  padding: 1rem var(--page-inset);
  background: var(--deep); color: #fff;
}
.masthead h1 { font-size: clamp(1.6rem, 3vw, 2.2rem); }
.masthead p { max-width: 40rem; margin: 0; color: #c3d6e2; }

main { display: grid; gap: 1rem; padding: 1rem var(--page-inset) 2rem; }

@media (width >= 66rem) {
  main { grid-template-columns: 1fr 1fr; }

  /* Here the summary bar wraps, and can have several rows. */
  html { scroll-padding-bottom: 13rem; }
}

.panel {
  display: flex; flex-direction: column; gap: 1rem; min-width: 0;
  padding: 1.1rem clamp(0.8rem, 1.6vw, 1.4rem);
  background: var(--panel); border: 1px solid var(--rule); border-radius: 0.75rem;
}
#projection { gap: 0.7rem; }
.full-width { grid-column: 1 / -1; }

.heading { display: flex; flex-wrap: wrap; justify-content: space-between; gap: 0.4rem 1rem; }
.heading h2 { font-size: 1.35rem; }
.heading p { margin: 0.15rem 0 0; font-size: 0.875rem; color: var(--muted-foreground); }

figure { margin: 0; min-width: 0; }
figcaption {
  display: flex; flex-wrap: wrap; align-items: baseline; justify-content: space-between; gap: 0 1rem;
  margin: 0 0 0.5rem; color: var(--foreground);
}
.key { display: flex; flex-wrap: wrap; gap: 0 0.8rem; font-size: 0.78rem; color: var(--muted-foreground); }
.key i { display: inline-block; width: 0.7rem; height: 0.7rem; margin-inline-end: 0.3rem; border-radius: 2px; }

.figures {
  display: grid; grid-template-columns: repeat(3, 1fr); gap: 0.75rem; margin: 0; padding: 0.7rem 0;
  border-block: 1px solid var(--rule);
}
.figures div { display: block; }
.figures dt, .figures dd { margin: 0; font-size: 0.8rem; color: var(--muted-foreground); }
.figures dt + dd {
  font-size: clamp(1.15rem, 2vw, 1.7rem); line-height: 1.25; color: var(--foreground);
  font-variant-numeric: tabular-nums;
}
.figures .lead dt + dd { font-weight: 750; }
