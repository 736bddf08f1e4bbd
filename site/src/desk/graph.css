figure { margin: 0 }
figure svg { display: block; width: 100%; max-width: 26rem; overflow: visible }
figcaption { margin-top: 0.2rem; color: var(--sepia); font-size: 0.9375rem; line-height: 1.3 }

polyline, path { fill: none; stroke-linecap: round; stroke-linejoin: round }
.grid { stroke: var(--rule); stroke-width: 0.8 }
.other { stroke: #b9ab8c; stroke-width: 1 }
.line { stroke: var(--red); stroke-width: 2.2 }
.onward { stroke: var(--red); stroke-width: 1.5; stroke-dasharray: 2 5 }
circle { fill: var(--red) }
.guessed { fill: var(--vellum); stroke: var(--red); stroke-width: 1.2 }

text { fill: var(--faded); font-size: 12px; text-anchor: middle }
.length { text-anchor: end }
.title { font-style: italic }

.sparkline { width: 2.5rem; height: 2.25rem }
.sparkline .line { stroke-width: 1.6 }
