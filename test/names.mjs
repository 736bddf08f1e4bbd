#!/usr/bin/env node
// Taps the names on the chart, where the browser really draws them.
import assert from "node:assert/strict"
import { check, sleep } from "./chromium.mjs"

// Notes the box of each text on the page, as it was last drawn.
function prepare() {
  const fill = CanvasRenderingContext2D.prototype.fillText
  window.drawn = {}
  CanvasRenderingContext2D.prototype.fillText = function (text, x, y) {
    const [ink, chart] = [this.measureText(text), this.canvas.getBoundingClientRect()]
    drawn[text] = {
      left: chart.x + x - ink.actualBoundingBoxLeft,
      right: chart.x + x + ink.actualBoundingBoxRight,
      top: chart.y + y - ink.actualBoundingBoxAscent,
      bottom: chart.y + y + ink.actualBoundingBoxDescent,
    }

    fill.call(this, text, x, y)
  }
}

// The texts of the next frame.
function lettering(tab) {
  return tab.run(async () => {
    drawn = {}
    for (const _ of [1, 2]) await new Promise(requestAnimationFrame)
    return drawn
  })
}

async function click_at(tab, x, y) {
  for (const type of ["mousePressed", "mouseReleased"]) {
    await tab.send("Input.dispatchMouseEvent", { type, x, y, button: "left", clickCount: 1 })
  }
}

function titles_of(tab) {
  return tab.run(() => [...document.querySelectorAll(".about")].map(it => it.ariaLabel))
}

// Clicks each corner of each name that shows, a name at a time, so that each click has to change
// what's selected.
async function click_corners(tab) {
  const titles = await titles_of(tab)
  let clicks = 0
  for (const [across, down] of [["left", "top"], ["right", "bottom"], ["left", "bottom"], ["right", "top"]]) {
    for (const title of titles) {
      const box = (await lettering(tab))[title]
      const is_chart = (x, y) => document.elementFromPoint(x, y)?.tagName == "CANVAS"
      if (!box || !await tab.run(is_chart, box[across], box[down])) continue
      await click_at(tab, box[across], box[down])
      await tab.shows("li.selected strong", title)
      clicks += 1
    }
  }

  return clicks
}

const corners = screen => async browser => {
  const tab = await browser.open({ ...screen, prepare })
  assert(await click_corners(tab) >= 40)
  let close_up = 0
  for (const title of ["Wreckers' Bight", "Rattle Bank", "Giant's Marbles"]) {
    await tab.click(title)
    close_up += await click_corners(tab)
  }

  assert(close_up >= 4)
}

const overlaps = (a, b) => a.left < b.right && b.left < a.right && a.top < b.bottom && b.top < a.bottom

const on_a_phone = screen => async browser => {
  const tab = await browser.open({ ...screen, prepare, mobile: true })
  const covers = await tab.run(() => [".legend", ".zoomable-buttons"].map(it => {
    return document.querySelector(it).getBoundingClientRect().toJSON()
  }))

  for (const title of (await titles_of(tab)).reverse()) {
    const { [title]: box, ...others } = await lettering(tab)
    assert(![...covers, ...Object.values(others)].some(it => overlaps(it, box)), `${title} is hidden`)
    const touchPoints = [{ x: (box.left + box.right) / 2, y: (box.top + box.bottom) / 2 }]
    await tab.send("Input.dispatchTouchEvent", { type: "touchStart", touchPoints })
    await tab.send("Input.dispatchTouchEvent", { type: "touchEnd", touchPoints: [] })
    await tab.shows("li.selected strong", title)
    await sleep(100)
    assert.deepEqual((await lettering(tab))["10 mi"], others["10 mi"], `${title} zooms`)
  }
}

for (const [width, height] of [[390, 664], [360, 640]]) {
  await check(`each name can be read and tapped, at ${width} × ${height}`, on_a_phone({ width, height }))
}

for (const [width, height] of [[360, 640], [1366, 657], [1920, 1200]]) {
  await check(`all of a name selects it, at ${width} × ${height}`, corners({ width, height }))
}
