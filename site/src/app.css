.masthead { background: var(--hide); color: var(--milk) }
.masthead > div, main { max-width: 90rem; margin-inline: auto; padding: 0.75rem 1.25rem }
.masthead > div { display: flex; gap: 0.75rem; align-items: center }
.masthead :global(button.ghost) { color: var(--milk) }
.masthead :global(button.ghost:is(:hover, [aria-expanded=true])) { background: #ffffff22 }
h1 { margin-inline-end: auto; font-size: 1.45rem; line-height: 1.1 }
main { position: relative; display: grid; grid-template-columns: minmax(0, 1fr); gap: 0.75rem }

@media (max-width: 40rem) {
  .masthead > div, main { padding-inline: 0.5rem }
  h1 { font-size: 1.05rem }
}
