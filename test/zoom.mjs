#!/usr/bin/env node
// Where the buttons and keys take the chart, going by what its scale bar reads.
import assert from "node:assert/strict"
import { becomes, check } from "./chromium.mjs"
import { lettering, prepare } from "./lettering.mjs"

function bar_reads(tab, length) {
  const read = async () => Object.keys(await lettering(tab)).filter(text => /^\d/.test(text))
  return becomes(read, [length])
}

async function zooming(browser) {
  const tab = await browser.open({ prepare })
  const can_zoom_in = () => tab.run(() => {
    return document.querySelector("[aria-label='Zoom in']").ariaDisabled != "true"
  })

  await bar_reads(tab, "5 mi")
  const whole_island = await lettering(tab)
  for (const length of ["1 mi", "2,000 ft", "500 ft", "100 ft", "20 ft", "5 ft", "2 ft", "1 ft"]) {
    assert(await can_zoom_in())
    await tab.click("Zoom in")
    await bar_reads(tab, length)
  }

  assert(!await can_zoom_in())
  await tab.press_on_chart("0")
  await becomes(() => lettering(tab), whole_island)
  for (const [key, length] of [["+", "2 mi"], ["+", "1 mi"], ["-", "2 mi"], ["-", "5 mi"]]) {
    await tab.press_on_chart(key)
    await bar_reads(tab, length)
  }
}

async function on_a_phone(browser) {
  await bar_reads(await browser.open({ prepare, width: 390, height: 664, mobile: true }), "10 mi")
}

async function helping(browser) {
  const tab = await browser.open({ prepare })
  await tab.hold_clock()
  for (const title of ["The Teeth", "Gannet Cliffs", "Wreckers' Bight"]) {
    await tab.click(`Send to ${title}`)
    await tab.pass_time(9000)
  }

  await tab.click("Buy half-mile rod for £250")
  await tab.click("Hire Miss Anning for £90")
  await tab.click("Hire Mr Okoro for £150")
  await tab.click("Send to The Teeth")
  await tab.click("Rattle Bank")
  await tab.click("Help at The Teeth")
  await tab.shows("li.selected strong", "The Teeth")
  await bar_reads(tab, "1 mi")
  const after_help = await lettering(tab)
  await tab.click("Watch")
  assert.deepEqual(await lettering(tab), after_help)

  await tab.click("Show all")
  await bar_reads(tab, "5 mi")
  await tab.click("Add a helper")
  await tab.shows("#row-teeth small", "Mr Pym + 2, step 0")
  await bar_reads(tab, "5 mi")
}

await check("the buttons zoom down to a foot, and the keys bring the island back", zooming)
await check("a phone opens on a bar of ten miles", on_a_phone)
await check("Help turns the chart to its stretch, and Add a helper leaves it alone", helping)
