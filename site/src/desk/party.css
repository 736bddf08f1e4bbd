p { margin: 0; font-size: 0.9375rem; line-height: 1.3 }
.hint { color: var(--faded) }
#borrowing { color: var(--red) }
