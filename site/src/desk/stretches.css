.stretches {
  grid-area: stretches;
  display: grid;
  grid-template-rows: minmax(0, 1fr) auto;
  height: 100%;
  min-height: 0;
  border-right: 1px solid var(--rule);
}

ul {
  display: grid;
  grid-auto-rows: minmax(3.5rem, 1fr);
  margin: 0;
  padding: 0;
  overflow-y: auto;
  list-style: none;
}

#lenders {
  min-height: 2.7rem;
  align-content: center;
  margin: 0;
  padding: 0.3rem 0.75rem;
  border-top: 1px solid var(--rule);
  background: var(--paper);
  font-size: 0.8125rem;
  line-height: 1.2;
}

li {
  position: relative;
  display: grid;
  grid-template-columns: minmax(0, 1fr) auto;
  align-items: center;
  gap: 0.5rem;
  margin: 0;
  padding: 0 0.6rem 0 0.75rem;
  border-bottom: 1px solid var(--rule);
}

li:hover { background: #f6eed5 }
li.selected { background: var(--paper); box-shadow: inset 4px 0 var(--red) }

.about {
  display: grid;
  grid-template-columns: auto minmax(0, 1fr) auto;
  align-content: center;
  align-items: baseline;
  gap: 0 0.4rem;
  height: 100%;
  padding: 0;
  background: none;
  line-height: 1.3;
  text-align: left;
  white-space: nowrap;
}

.trend { grid-row: span 2; align-self: center; display: flex }
.about small { grid-column: 2 / -1; color: var(--faded); font-size: 0.875rem }
.record { font-size: 0.875rem }

.progress {
  position: absolute;
  inset: auto auto -1px 0;
  height: 4px;
  background: var(--red);
}

.send:enabled { border-color: var(--navy); background: var(--navy); color: var(--vellum) }
.send.help:enabled { box-shadow: inset 0 0 0 1px var(--navy); background: none; color: var(--navy) }
.send.spent { opacity: 0.15 }

.windfall {
  position: absolute;
  right: 4.4rem;
  padding: 0.2rem 0.6rem;
  border-radius: 1rem;
  background: var(--green);
  color: white;
  font-weight: bold;
  pointer-events: none;
  opacity: 0;
  animation: windfall 3s;
}

@keyframes windfall {
  0% { translate: 0 0.8rem }
  8%, 75% { opacity: 1; translate: 0 0 }
  100% { translate: 0 -0.8rem }
}
