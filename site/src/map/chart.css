.chart {
  grid-area: chart;
  position: relative;
  min-height: 0;
  overflow: hidden;
  background: #a9c9c6;
}

canvas {
  position: absolute;
  inset: 0;
  width: 100%;
  height: 100%;
  cursor: grab;
  touch-action: none;
  outline-offset: -3px;
}

canvas:active { cursor: grabbing }

.legend {
  position: absolute;
  top: 0.5rem;
  left: 0.5rem;
  margin: 0;
  padding: 0.2rem 0.55rem;
  border-radius: var(--radius);
  background: rgb(250 244 226 / 0.88);
  font-size: 0.875rem;
  list-style: none;
  pointer-events: none;
}

.legend li { margin: 0; line-height: 1.35 }

.legend li::before {
  content: "";
  display: inline-block;
  width: 1.1rem;
  margin-right: 0.4rem;
  border-top: 2px solid;
  vertical-align: middle;
}

/* In a row, these would cover a name on a phone. */
@media (max-width: 46rem) {
  .chart :global(.zoomable-buttons) { flex-direction: column }
}
