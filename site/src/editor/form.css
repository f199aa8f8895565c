.form-dialog.wide { width: min(42rem, 100vw - 1rem); max-width: none }
form { max-width: none }
footer { display: flex; justify-content: end; gap: 0.5rem }
.remove { margin-inline-end: auto }
.warning { align-items: center; justify-content: space-between }
