figure { container-type: inline-size; margin: 0 }
figcaption { margin-top: 0.4rem; color: var(--muted-foreground); font-size: 0.75rem }

ul { display: grid; margin: 0; padding: 0; list-style: none }
li { position: relative; display: flex; align-items: center; margin: 0 }

/* A connector is two twigs long: one out of the calf, and one into each parent. */
.tree { --twig: 7px; gap: 0.6rem }
li li { padding-inline-start: var(--twig) }
li > ul { position: relative; margin-inline-start: var(--twig) }
li > ul::before, li li::before, li li::after { position: absolute; content: "" }
li > ul::before, li li::before { top: 50%; width: var(--twig); border-top: var(--line) }
li > ul::before { inset-inline-end: 100% }
li li::before { inset-inline-start: 0 }
li li::after { inset-block: 0 50%; inset-inline-start: 0; border-inline-start: var(--line) }
li li:first-child::after { inset-block: 50% 0 }

/* The connectors that lead to a shared ancestor are bold. */
.tree li { --line: 1px solid color-mix(in srgb, var(--input) 55%, transparent) }
.tree li:has(.on-route) { --line: 2px solid var(--foreground) }
.tree ul:not(:has(.on-route)) { --line: 1px solid color-mix(in srgb, var(--input) 55%, transparent) }

.node {
  display: flex;
  flex: none;
  align-items: center;
  justify-content: space-between;
  width: calc((100cqw - 6 * var(--twig)) / 4);
  height: 1.2rem;
  margin-block: 1px;
  padding-inline: 0.35rem;
  border-radius: 5px;
  background: var(--secondary);
  font-size: 0.75rem;
  print-color-adjust: exact;
}

.tree > li > .node { height: 2rem; font-size: 0.85rem; font-weight: 600 }
.name { overflow: hidden; text-overflow: ellipsis; white-space: nowrap }

/* A long tag loses its start, which the whole herd shares, and keeps its end. */
.is-tag { direction: rtl }

.node small { color: inherit; font-size: 0.65rem; opacity: 0.7 }
.shared { background: var(--color); color: var(--card); font-weight: 600 }
.missing { border: 1px dashed var(--input); background: var(--hatch); font-style: italic }
