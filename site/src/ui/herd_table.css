@media screen { .herd { max-height: max(22rem, 100dvh - 29rem) } }

/* In a low window, a refusal stays in sight, and its cell is scrolled out from under it. */
.book { display: flex; flex-direction: column }
.book > :global(.problem) { position: sticky; top: 0; z-index: 5 }
.editor > :global(*) { scroll-margin-top: 6rem }

/* The grid makes a field fill its cell only if there's nothing between them. */
.editor { display: contents }
.editor > :global(*) { width: 100%; padding-inline: 0.75rem; border: 0; outline: 0; background-color: transparent; box-shadow: none }

/* The grid says what it has changed without knowing that the change was refused. */
.panel.refused :global([role=status]) { visibility: hidden }

/* She needs to be told only while her keys go to the grid. */
.book:not(:has(:global([role=grid]:focus))) .left-behind { display: none }

.doubt { margin-inline-start: 0.35rem }
