header {
  display: flex;
  flex-wrap: wrap;
  align-items: center;
  gap: 0.3rem 2rem;
  padding: 0.5rem 1rem;
  border-bottom: 3px double var(--gold);
  background: var(--navy);
  color: var(--vellum);
}

hgroup { flex: 1; margin: 0; white-space: nowrap }
h1 { margin: 0; font-size: 1.5rem; font-variant: small-caps; letter-spacing: 0.03em; line-height: 1.1 }
hgroup p { margin: 0; color: #c5d3dc; font-size: 0.875rem; font-style: italic }

dl { display: flex; gap: 2rem; margin: 0 }
dl > div { display: block }
dt { color: #c5d3dc; font-size: 0.7rem; letter-spacing: 0.1em; text-transform: uppercase }
dd { margin: 0; font-size: 1.5rem; line-height: 1.1; white-space: nowrap }
#purse { min-width: 8rem; color: var(--gold); font-weight: bold }
#purse small { color: inherit; font-size: 0.875rem; font-weight: normal }

.tools { display: flex; gap: 0.25rem }
.tools button { color: var(--vellum) }
.tools button:hover { background: rgb(255 255 255 / 0.14) }
.tools button:focus-visible { outline-color: var(--gold) }

@media (max-width: 60rem) {
  hgroup p { display: none }
  dl { gap: 1.25rem }
}

@media (max-width: 46rem) {
  header { gap: 0 0.5rem; padding: 0.25rem 0.75rem 0.4rem }
  h1 { font-size: 1.2rem }
  .tools { gap: 0 }
  .tools button { padding-inline: 0.4rem }
  dl { order: 1; justify-content: space-between; gap: 0.75rem; width: 100% }
  dd { font-size: 1.25rem }
  #purse { min-width: 0 }
}
