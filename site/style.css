@import "stet/look";

@palette { color: #2c6650; gray: warm }

:root {
  --font-heading: "Iowan Old Style", "Palatino Linotype", Palatino, Georgia, "Liberation Serif", serif;
  --paper: light-dark(#f7f3ea, #171614);
  --hide: #22312b;
  --milk: #f3e9d2;
  --rank-1: light-dark(#b4481f, #f08f63);
  --rank-2: light-dark(#2563a8, #7cb2ee);
  --rank-3: light-dark(#8a4aa6, #cb98e3);
  --rank-4: light-dark(#0f7c78, #58c9c1);
  --rank-5: light-dark(#8f6d00, #dcbc4c);
  --rank-other: light-dark(#8a857c, #8f8a81);
  --hatch: repeating-linear-gradient(135deg, light-dark(#0000001c, #ffffff24) 0 1.5px, transparent 1.5px 7px);
}

html, body { background: var(--paper) }
h1, h2, h3 { margin: 0; font-family: var(--font-heading); letter-spacing: 0 }
h2 { font-size: 1.45rem }
h3 { font-size: 1.1rem }

.panel {
  display: grid;
  grid-template-columns: minmax(0, 1fr);
  gap: 0.9rem;
  align-content: start;
  padding: 1.1rem 1.25rem;
  border: 1px solid var(--border);
  border-radius: 12px;
  background: var(--background);
}

.panel p { margin: 0 }
.panel > header { display: flex; flex-wrap: wrap; gap: 0.5rem 1rem; align-items: center; justify-content: space-between }

.fields { display: grid; grid-template-columns: repeat(auto-fit, minmax(9rem, 1fr)); gap: 0.75rem; align-items: end }
.fields :is(input, select) { width: 100%; min-width: 0 }
.fields > button { align-self: end }
form.panel { max-width: none }

.beside {
  display: grid;
  grid-template-columns: minmax(0, 1fr) var(--side-width, 29rem);
  gap: 1rem;
  align-items: start;
}

@media (max-width: 68rem) { .beside { grid-template-columns: minmax(0, 1fr) } }
@media (max-width: 40rem) { .panel { padding: 0.9rem 0.75rem } }

/* A pairing has the same colors wherever it's shown. An uncertain one is hatched, and never green. */
[data-verdict] { background-color: var(--fill); color: var(--ink); font-variant-numeric: tabular-nums; print-color-adjust: exact }
[data-verdict=unrelated] { --fill: light-dark(#dcefdf, #1e3a2a); --ink: light-dark(#1d5433, #a9dfb8) }
[data-verdict=within_limit] { --fill: light-dark(#fbf0c8, #3d3517); --ink: light-dark(#5f4a05, #ecd98d) }
[data-verdict=uncertain] { --fill: light-dark(#f1efeb, #2a2927); --ink: var(--foreground) }
[data-verdict=over_limit], [data-verdict=uncertain_over] { --fill: light-dark(#f6d3c8, #4c241c); --ink: light-dark(#8a2410, #f7b7a6) }
[data-verdict^=uncertain] { background-image: var(--hatch) }

.figure { display: inline-block; padding: 0.1rem 0.55rem; border-radius: 6px; white-space: nowrap }
.tag { color: var(--muted-foreground); font-size: 0.75rem; font-weight: 400 }
