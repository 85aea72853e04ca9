.chart { display: flex; gap: clamp(0.2rem, 1vw, 0.9rem); justify-content: center; print-color-adjust: exact }
.divider { border-inline-start: 1px dashed var(--input) }
figure { flex: 1; min-width: 0; max-width: 9rem; margin: 0 }
figcaption { margin-top: 0.4rem; font-size: clamp(0.58rem, 2.2vw, 0.875rem); text-align: center; white-space: nowrap }

figcaption .tag { font-size: 0.9em }

.bands { display: flex; flex-direction: column-reverse; height: 25rem; overflow: hidden; border-radius: 8px }
.bands, .others { background: var(--accent) }

.band {
  display: grid;
  flex: none;
  place-content: center;
  box-shadow: inset 0 1px var(--background);
  color: var(--background);
  font-size: clamp(0.6rem, 2.4vw, 0.75rem);
  font-weight: 600;
}

.key { --gap: 0.4rem 1rem; justify-content: center }
.swatch { display: inline-block; width: 0.7rem; height: 0.7rem; margin-inline-end: 0.4rem; border-radius: 3px; print-color-adjust: exact }
