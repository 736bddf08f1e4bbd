.panel {
  grid-area: panel;
  display: flex;
  flex-direction: column;
  gap: 0.7rem;
  padding: 0.75rem 1rem;
  overflow-y: auto;
  border-left: 1px solid var(--rule);
  outline: none;
}

h2, h3, p, dl, hgroup { margin: 0 }
h2 { font-size: 1.4rem }
h3 { font-size: 1rem }
p { font-size: 0.9375rem; line-height: 1.3 }
hgroup p { min-height: 2.6em; color: var(--faded); font-style: italic }
.hint { color: var(--faded) }

.work {
  display: grid;
  gap: 0.45rem;
  padding: 0.7rem;
  border: 1px solid var(--rule);
  border-radius: var(--radius);
  background: var(--paper);
}

.order { display: grid; grid-template-columns: minmax(0, 1fr) auto; gap: 0.5rem }
progress { width: 100% }

.report h3 {
  margin-bottom: 0.2rem;
  color: var(--faded);
  font-size: 0.7rem;
  font-weight: normal;
  letter-spacing: 0.1em;
  text-transform: uppercase;
}

dl { display: grid; grid-template-columns: auto auto; gap: 0; font-size: 0.9375rem; line-height: 1.45 }
dt, dd { margin: 0; color: inherit; font-size: inherit; font-weight: normal }
dd { text-align: right }
.total { border-top: 1px solid var(--faded) }
.pay { color: var(--green); font-weight: bold }
