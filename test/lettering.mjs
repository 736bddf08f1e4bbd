// Reads the lettering on the chart, which a page test can't.

// Notes the box of each text on the page, as it was last drawn. Pass it to `open`.
export function prepare() {
  const fill = CanvasRenderingContext2D.prototype.fillText
  window.drawn = {}
  CanvasRenderingContext2D.prototype.fillText = function (text, x, y) {
    const [ink, chart] = [this.measureText(text), this.canvas.getBoundingClientRect()]
    drawn[text] = {
      left: chart.x + x - ink.actualBoundingBoxLeft,
      right: chart.x + x + ink.actualBoundingBoxRight,
      top: chart.y + y - ink.actualBoundingBoxAscent,
      bottom: chart.y + y + ink.actualBoundingBoxDescent,
    }

    fill.call(this, text, x, y)
  }
}

// The texts of the next frame.
export function lettering(tab) {
  return tab.run(async () => {
    drawn = {}
    for (const _ of [1, 2]) await new Promise(requestAnimationFrame)
    return drawn
  })
}
