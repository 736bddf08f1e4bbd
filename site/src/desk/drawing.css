p { margin: 0; font-size: 0.9375rem; line-height: 1.3; color: var(--green) }
#drawing { justify-self: start; border-radius: var(--radius) }
#drawing:focus-visible { outline: 2px dotted var(--faded); outline-offset: 1px }
