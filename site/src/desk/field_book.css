.field-book {
  width: min(55rem, 100vw - 1.5rem);
  max-width: none;
  background: var(--vellum);
  color: var(--sepia);
}

header { display: flex; align-items: center; justify-content: space-between }
h2 { margin: 0 }
.reports { max-height: 55dvh; --card: var(--vellum); --background: var(--vellum); --border: var(--rule) }
#book-total { font-weight: bold; text-align: right }
