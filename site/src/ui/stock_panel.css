.stock { display: grid; grid-template-columns: minmax(0, 1fr) 5rem; gap: 0.75rem; align-items: center }

.straws { display: flex; margin-block: 0.2rem; print-color-adjust: exact }
.straws span { flex: 0 1 calc(var(--count) * 9px); height: 1.1rem; mask: linear-gradient(90deg, #000 6px, transparent 0) 0 0 / 9px }

/* Too many straws to count become one bar, in proportion. */
.many span { mask: none }

.planned { background: var(--ring) }
.proposed { background: color-mix(in srgb, var(--ring) 45%, transparent) }
.spare { background: var(--accent) }
