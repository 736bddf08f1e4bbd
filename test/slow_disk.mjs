#!/usr/bin/env node
// The spare is kept in IndexedDB, which may be slow, silent or refused just after a crash.
import { check, sleep } from "./chromium.mjs"

// Leaves ordinary storage as a crash could: The Teeth under way, and no word of the hire.
async function lose_a_hire(browser) {
  const tab = await browser.open()
  await tab.click("Send to The Teeth")
  const flushed = await tab.run(() => ({ ...localStorage }))
  await tab.click("Hire Miss Anning for £90")
  await sleep(2000)
  await tab.send("Page.close")
  const blank = await browser.open({ path: "/blank" })
  await blank.run(flushed => { Object.assign(localStorage, flushed) }, flushed)
}

async function slow(browser) {
  await lose_a_hire(browser)
  const tab = await browser.open({
    prepare() {
      const open = indexedDB.open
      indexedDB.open = (...values) => {
        const request = open.apply(indexedDB, values)
        request.addEventListener("success", event => {
          event.stopImmediatePropagation()
          setTimeout(() => request.dispatchEvent(new Event("success")), 2000)
        }, { once: true })

        return request
      }
    },
  })

  // This is given at the first moment that the page allows.
  await tab.click("Send to Wreckers' Bight")
  await tab.shows("#idle, #purse, .toast", "2 of 2", "£353 2s 5¾d")
}

const out_of_reach = prepare => async browser => {
  await lose_a_hire(browser)
  let tab = await browser.open({ prepare })
  await tab.shows("#idle, #purse", "1 of 1", "£222 18s 5½d")
  await tab.send("Page.close")
  tab = await browser.open()
  await tab.shows("#idle, #purse", "2 of 2", "£132 18s 5½d")
}

await Promise.all([
  check("no order is taken until a slow spare is back", slow),
  check("the game opens if the spare is refused, and has it next time", out_of_reach(() => {
    indexedDB.open = () => { throw new DOMException("refused", "SecurityError") }
  })),
  check("the game opens if the spare never comes, and has it next time", out_of_reach(() => {
    indexedDB.open = () => new EventTarget()
  })),
])
