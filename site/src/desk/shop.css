.shop {
  grid-area: shop;
  display: grid;
  grid-template-columns: repeat(4, minmax(0, 1fr));
  gap: 1px;
  border-top: 1px solid var(--rule);
  background: var(--rule);
  outline: none;
}

.ware {
  display: flex;
  flex-direction: column;
  gap: 0.1rem;
  min-height: 8.4rem;
  padding: 0.55rem 0.65rem;
  background: var(--vellum);
}

h3 {
  display: flex;
  align-items: center;
  gap: 0.35rem;
  margin: 0;
  color: var(--faded);
  font-size: 0.7rem;
  font-weight: normal;
  letter-spacing: 0.1em;
  text-transform: uppercase;
}

strong { line-height: 1.25 }
strong::first-letter { text-transform: uppercase }
p { flex: 1; margin: 0 0 0.3rem; font-size: 0.875rem; line-height: 1.2 }
small, label { min-height: 1.9rem; align-content: center }
small { color: var(--faded); font-size: 0.8125rem; font-style: italic; line-height: 1.1 }

/* A button that can't be afforded yet fills up as the purse does. */
button {
  min-height: 1.9rem;
  border: 1px solid var(--rule);
  background: linear-gradient(#ecdcab, #ecdcab) no-repeat;
  color: var(--faded);
  opacity: 1;
}

button:enabled { border-color: #a8822a; background: var(--gold); color: var(--sepia); font-weight: bold }
button:enabled:hover { background: #f5d884 }

@media (max-width: 70rem) {
  .shop { grid-template-columns: repeat(2, minmax(0, 1fr)) }
}
