.beside { --side-width: 23rem }
form { max-width: none }
.badge.proposed { border: 1px dashed var(--ring); background: none; color: var(--primary-text) }
.when { display: block; margin-top: 0.15rem; font-size: 0.8rem }
