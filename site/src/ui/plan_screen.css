.beside { --side-width: 23rem }
form { max-width: none }
button.figure { width: 5.5rem; margin-inline-end: 0.3rem; text-align: center; cursor: pointer }
.badge.proposed { border: 1px dashed var(--ring); background: none; color: var(--primary-text) }
