#!/usr/bin/env node
// Orders outlast a browser that's really killed.
import { readFileSync } from "node:fs"
import { check, sleep } from "./chromium.mjs"

async function crash(browser, { after = 2000, away = 0 } = {}) {
  await sleep(after)
  await browser.kill()
  await sleep(away)
  browser.start()
  return browser.open()
}

const hire_and_send = times => async browser => {
  let tab = await browser.open()
  await tab.click("Send to The Teeth")
  await sleep(9000)
  await tab.click("Hire Miss Anning for £90")
  await tab.click("Send to Wreckers' Bight")
  tab = await crash(browser, times)
  await tab.shows("#idle, #purse, #row-wreckers .record", "2 of 2", "£353 2s 5¾d", "11.10 mi")
}

async function draw(browser) {
  let tab = await browser.open()
  await tab.hold_clock()
  await tab.click("Send to The Teeth")
  await tab.pass_time(4900)
  await tab.shows("#row-teeth small", "Mr Pym, step 7")
  await tab.click("Recall")
  await tab.click("Draw £30")
  tab = await crash(browser)
  await tab.shows("#purse", "£30 7s 3½d")
  await tab.shows("#drawn", "£30 7s 3½d drawn so far.")
  await tab.shows("#draw:disabled", "Draw pay")
  await tab.click("Carry on")
  await tab.shows("#idle, #purse", "1 of 1", "£222 18s 5½d")
}

// This is from the release that could draw pay, but kept no spare. The Teeth have been surveyed,
// and Miss Anning hired.
async function store_earlier_save(browser) {
  const save = readFileSync(new URL("save_before_spares.json", import.meta.url), "utf8")
  const blank = await browser.open({ path: "/blank" })
  await blank.run(save => localStorage.game = save, save)
}

async function start_afresh(browser) {
  await store_earlier_save(browser)
  await browser.close()
  browser.start()
  let tab = await browser.open()
  await tab.shows("#idle, #purse, .toast", "2 of 2", "£132 18s 5½d")
  await tab.click("Start afresh")
  await tab.click("Wind up the firm")
  for (const _ of [1, 2]) {
    tab = await crash(browser)
    await tab.shows("#idle, #purse, .toast", "1 of 1", "£0")
  }
}

await Promise.all([
  check("orders outlast a kill after 40 seconds", hire_and_send({ after: 40_000 })),
  check("orders outlast a kill after 2 seconds", hire_and_send({ away: 10_000 }))
    .then(() => check("an earlier release's game opens, and a fresh start ends it", start_afresh)),
  check("a draw outlasts a kill, and isn't paid again", draw),
])
