#!/usr/bin/env node
// The chart comes back by itself when the browser's graphics are reset.
import { createHash } from "node:crypto"
import { becomes, check, sleep } from "./chromium.mjs"

function prepare() {
  window.restorations = 0
  addEventListener("contextrestored", () => restorations += 1, { capture: true })
}

// A digest of the chart as it's on the screen. To read the canvas itself could take it off the GPU.
async function picture(tab) {
  const box = await tab.run(() => document.querySelector("canvas").getBoundingClientRect().toJSON())
  const clip = { x: box.x + 8, y: box.y + 8, width: box.width - 16, height: box.height - 16, scale: 1 }
  const { data } = await tab.send("Page.captureScreenshot", { clip })
  return createHash("sha256").update(data).digest("hex")
}

// The picture, once the camera has stopped.
async function settled(tab) {
  let last
  await becomes(async () => {
    await sleep(1000)
    return last == (last = await picture(tab))
  }, true)

  return last
}

// Ends when the browser has given the canvas back.
async function reset(browser, tab) {
  const before = await tab.run(() => restorations)
  await browser.send("Browser.crashGpuProcess")
  await becomes(() => tab.run(() => restorations), before + 1)
}

await check("the island comes back after each reset, and a pan leaves no trace", async browser => {
  const tab = await browser.open({ prepare })
  await settled(tab)
  await tab.press_on_chart("ArrowLeft")
  const panned = await settled(tab)
  await tab.press_on_chart("ArrowRight")
  const whole = await settled(tab)
  for (const _ of [1, 2]) {
    await reset(browser, tab)
    await becomes(() => picture(tab), whole, 2000)
    await tab.press_on_chart("ArrowLeft")
    await becomes(() => picture(tab), panned)
    await tab.press_on_chart("ArrowRight")
  }
})

// Whatever the chart keeps from frame to frame, it has to be the same to the pixel afterwards.
await check("any view comes back as it was, even if its tab was hidden", async browser => {
  const tab = await browser.open({ prepare, width: 390, height: 664, mobile: true })
  await tab.click("Send to The Teeth")
  await tab.shows("#idle, #purse", "1 of 1", "£222 18s 5½d")
  for (const labels of [[], ["Zoom in", "Zoom in", "Zoom in", "Zoom in"], ["Show all"]]) {
    for (const label of labels) await tab.click(label)
    const before = await settled(tab)
    await reset(browser, tab)
    await becomes(() => picture(tab), before, 2000)
  }

  const before = await settled(tab)
  const { windowId } = await tab.send("Browser.getWindowForTarget")
  const set_window = windowState => browser.send("Browser.setWindowBounds", { windowId, bounds: { windowState } })
  await set_window("minimized")
  await becomes(() => tab.run(() => document.hidden), true)
  await browser.send("Browser.crashGpuProcess")
  await sleep(2000)
  await set_window("normal")
  await becomes(() => tab.run(() => restorations), 4)
  await becomes(() => picture(tab), before, 2000)
})
