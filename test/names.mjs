#!/usr/bin/env node
// Taps the names on the chart, where the browser really draws them.
import assert from "node:assert/strict"
import { check, sleep } from "./chromium.mjs"
import { lettering, prepare } from "./lettering.mjs"

async function click_at(tab, x, y) {
  for (const type of ["mousePressed", "mouseReleased"]) {
    await tab.send("Input.dispatchMouseEvent", { type, x, y, button: "left", clickCount: 1 })
  }
}

function titles_of(tab) {
  return tab.run(() => [...document.querySelectorAll(".about")].map(it => it.ariaLabel))
}

// Clicks each corner of each name that shows, a name at a time, so that each click has to change
// what's selected.
async function click_corners(tab) {
  const titles = await titles_of(tab)
  let clicks = 0
  for (const [across, down] of [["left", "top"], ["right", "bottom"], ["left", "bottom"], ["right", "top"]]) {
    for (const title of titles) {
      const box = (await lettering(tab))[title]
      const is_chart = (x, y) => document.elementFromPoint(x, y)?.tagName == "CANVAS"
      if (!box || !await tab.run(is_chart, box[across], box[down])) continue
      await click_at(tab, box[across], box[down])
      await tab.shows("li.selected strong", title)
      clicks += 1
    }
  }

  return clicks
}

const corners = screen => async browser => {
  const tab = await browser.open({ ...screen, prepare })
  assert(await click_corners(tab) >= 40)
  let close_up = 0
  for (const title of ["Wreckers' Bight", "Rattle Bank", "Giant's Marbles"]) {
    await tab.click(title)
    close_up += await click_corners(tab)
  }

  assert(close_up >= 4)
}

const overlaps = (a, b) => a.left < b.right && b.left < a.right && a.top < b.bottom && b.top < a.bottom

const on_a_phone = screen => async browser => {
  const tab = await browser.open({ ...screen, prepare, mobile: true })
  const covers = await tab.run(() => [".legend", ".zoomable-buttons"].map(it => {
    return document.querySelector(it).getBoundingClientRect().toJSON()
  }))

  for (const title of (await titles_of(tab)).reverse()) {
    const { [title]: box, ...others } = await lettering(tab)
    assert(![...covers, ...Object.values(others)].some(it => overlaps(it, box)), `${title} is hidden`)
    const touchPoints = [{ x: (box.left + box.right) / 2, y: (box.top + box.bottom) / 2 }]
    await tab.send("Input.dispatchTouchEvent", { type: "touchStart", touchPoints })
    await tab.send("Input.dispatchTouchEvent", { type: "touchEnd", touchPoints: [] })
    await tab.shows("li.selected strong", title)
    await sleep(100)
    assert.deepEqual((await lettering(tab))["10 mi"], others["10 mi"], `${title} zooms`)
  }
}

for (const [width, height] of [[390, 664], [360, 640]]) {
  await check(`each name can be read and tapped, at ${width} × ${height}`, on_a_phone({ width, height }))
}

for (const [width, height] of [[360, 640], [1366, 657], [1920, 1200]]) {
  await check(`all of a name selects it, at ${width} × ${height}`, corners({ width, height }))
}

await check("a click 6 pixels from a name selects it, and one 14 pixels off doesn't", async browser => {
  const tab = await browser.open({ width: 1920, height: 1200, prepare })
  const { left, top, bottom } = (await lettering(tab))["Wreckers' Bight"]
  await click_at(tab, left - 14, (top + bottom) / 2)
  await lettering(tab)
  await tab.shows("li.selected strong", "The Teeth")
  await click_at(tab, left - 6, (top + bottom) / 2)
  await tab.shows("li.selected strong", "Wreckers' Bight")
})
