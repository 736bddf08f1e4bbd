#!/usr/bin/env node
// What a tab says and does when another saves a game that it can't read.
import assert from "node:assert/strict"
import { becomes, check, sleep } from "./chromium.mjs"

const warning = "Another tab saved a game that can't be read here. "
  + "If your next order can't be saved, this page is out of date, so reload it."

const notice = "Your changes couldn't be saved on this device"

function says(tab, text) {
  return becomes(() => tab.run(text => document.body.innerText.includes(text) && text, text), text)
}

// The later release gives an order, and saves it with some kit that this one has never heard of.
async function save_from_later_release(browser) {
  const later = await browser.open({ path: "/later" })
  await later.click("Send to Long Strand")
  const save = await later.run(() => localStorage.game = localStorage.game.replace("shoes", "balloons"))
  await later.send("Page.navigate", { url: "about:blank" })
  return save
}

async function later_release(browser) {
  const tab = await browser.open()
  const save = await save_from_later_release(browser)
  await says(tab, warning)
  await tab.click("Send to The Teeth")
  await says(tab, notice)
  assert.equal(await tab.run(() => localStorage.game), save)
}

async function rubbish(browser) {
  const tab = await browser.open()
  const other = await browser.open({ path: "/blank" })
  await other.run(() => localStorage.game = "rubbish")
  await says(tab, warning)
  await tab.click("Send to The Teeth")
  await sleep(10_000)
  assert(!(await tab.run(() => document.body.innerText)).includes(notice))
  await tab.send("Page.close")
  const reloaded = await browser.open()
  await reloaded.shows("#purse", "£222 18s 5½d")
  assert.equal(await reloaded.run(() => localStorage["game.unread"]), "rubbish")
}

await Promise.all([
  check("a later release's save is kept, and the tab says what to do", later_release),
  check("with no later release about, an order puts the unreadable save aside", rubbish),
])
