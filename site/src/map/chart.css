.chart {
  grid-area: chart;
  position: relative;
  min-height: 0;
  overflow: hidden;
  background: #a9c9c6;
}

canvas {
  position: absolute;
  inset: 0;
  width: 100%;
  height: 100%;
  cursor: grab;
  touch-action: none;
  outline-offset: -3px;
}

canvas:active { cursor: grabbing }
