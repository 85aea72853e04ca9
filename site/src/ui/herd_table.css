@media screen { .herd { max-height: max(22rem, 100dvh - 29rem) } }

/* The grid says what it has changed without knowing that the change was refused. */
.panel.refused :global([role=status]) { visibility: hidden }

.doubt { margin-inline-start: 0.35rem }
