/* The combobox has an empty element after its field, which would otherwise get a gap of its own. */
label { row-gap: 0 }
label :global(input) { margin-top: 6px }
