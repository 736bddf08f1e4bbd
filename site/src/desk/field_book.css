.field-book {
  width: min(55rem, 100vw - 1.5rem);
  max-width: none;
  color: var(--sepia);
}

header { display: flex; align-items: center; justify-content: space-between }
h2 { margin: 0 }
.reports { max-height: 55dvh }
#book-total { font-weight: bold; text-align: right }
