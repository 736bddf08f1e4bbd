p { margin: 0; font-size: 0.9375rem; line-height: 1.3; color: var(--green) }
