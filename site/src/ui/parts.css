.needs-animals { justify-items: center; padding-block: 4rem; text-align: center }
.figure { width: 5.5rem; margin-inline-end: 0.3rem; text-align: center }
button.figure { cursor: pointer }
.verdict { display: inline-block }
