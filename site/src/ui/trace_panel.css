#trace { gap: 0.7rem }
h2 { overflow-wrap: anywhere }
.total { font-size: 1.4rem }
.ancestors { display: grid; gap: 0.6rem; margin: 0; padding: 0; list-style: none }
.ancestors li { margin: 0; padding-inline-start: 0.65rem; border-inline-start: 4px solid }
.ancestors header { display: flex; justify-content: space-between; font-weight: 600 }
.route { padding-inline-start: 1rem; text-indent: -1rem; color: var(--muted-foreground); font-size: 0.8rem }
