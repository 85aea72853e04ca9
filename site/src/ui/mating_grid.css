@media screen { .pairings { max-height: max(24rem, 100dvh - 18rem) } }

/* The grid stays in view beside a long trace. */
@media screen and (min-width: 68.01rem) { .panel { position: sticky; top: 0.75rem } }

/* With the table's usual padding, cells would show to the left of the pinned column. */
.pairings { margin-inline: 0; padding-inline: 0 }
.pairings :global(td:has(.pairing)) { padding: 1.5px }

/* It's the last digits that tell tags apart, so a cow's wraps and isn't cut. Her mark goes under it. */
.pairings :global(td:first-child) { padding-block: 0; line-height: 1.2; white-space: normal; overflow-wrap: anywhere }
.pairings :global(td:first-child > span:first-child), .pairings :global(td .tag) { display: block }
.pairings :global(td .badge) { margin-block: 0.1rem; padding-block: 0; font-size: 0.7rem }
.bull { padding: 0.35rem 0.2rem; color: var(--foreground); text-align: center }
.bull div { overflow: hidden; text-overflow: ellipsis }
.bull .his-tag { font-size: 0.8rem; white-space: normal; overflow-wrap: anywhere }

.pairing {
  display: flex;
  gap: 0.2rem;
  align-items: center;
  justify-content: center;
  width: 100%;
  height: 2.3rem;
  border: 2px solid transparent;
  border-radius: 6px;
  font-size: 0.85rem;
  cursor: pointer;
  /* This keeps it clear of the pinned row and column when the keys move to it. */
  scroll-margin: 5rem 0 0 150px;
}

.pairing:hover { border-color: color-mix(in srgb, var(--ink) 40%, transparent) }
.served { border: 2px solid var(--foreground); font-weight: 700 }
.planned { border: 2px solid var(--ring); font-weight: 700 }
.proposed { border: 2px dashed var(--ring) }
.pairing[aria-pressed=true] { outline: 3px solid var(--foreground); outline-offset: -2px; font-weight: 700 }

.legend { display: flex; flex-wrap: wrap; gap: 0.35rem; align-items: center; margin: 0; padding: 0; font-size: 0.78rem; list-style: none }
.legend li { margin: 0 }
