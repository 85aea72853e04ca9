@media screen { .herd { max-height: max(22rem, 100dvh - 29rem) } }

.doubt { margin-inline-start: 0.35rem }
