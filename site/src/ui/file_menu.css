p { margin: 0 }

/* Where there's room, this sits at the end of the row of tabs. */
@media (min-width: 48rem) { .example { position: absolute; inset-block-start: 1.25rem; inset-inline-end: 1.25rem } }
