#!/usr/bin/env node
// What a tab says and does when another saves a game that it can't read.
import assert from "node:assert/strict"
import { becomes, check, sleep } from "./chromium.mjs"

const warning = "Another tab saved a game that can't be read here. "
  + "If your next order can't be saved, this page is out of date, so reload it."

const notice = "Your changes couldn't be saved on this device"

function says(tab, text) {
  return becomes(() => tab.run(text => document.body.innerText.includes(text) && text, text), text)
}

// The later release gives an order, and saves it with some kit that this one has never heard of.
async function save_from_later_release(browser) {
  const later = await browser.open({ path: "/later" })
  await later.click("Send to Long Strand")
  const save = await later.run(() => localStorage.game = localStorage.game.replace("shoes", "balloons"))
  await later.send("Page.navigate", { url: "about:blank" })
  return save
}

async function later_release(browser) {
  const tab = await browser.open()
  const save = await save_from_later_release(browser)
  await says(tab, warning)
  await tab.click("Send to The Teeth")
  await says(tab, notice)
  assert.equal(await tab.run(() => localStorage.game), save)
}

async function rubbish(browser) {
  const tab = await browser.open()
  const other = await browser.open({ path: "/blank" })
  await other.run(() => localStorage.game = "rubbish")
  await says(tab, warning)
  await tab.click("Send to The Teeth")
  await sleep(10_000)
  assert(!(await tab.run(() => document.body.innerText)).includes(notice))
  await tab.send("Page.close")
  const reloaded = await browser.open()
  await reloaded.shows("#purse", "£222 18s 5½d")
  assert.equal(await reloaded.run(() => localStorage["game.unread"]), "rubbish")
}

// All that the game has stored, in ordinary storage and in IndexedDB.
async function stored(tab) {
  return tab.run(async () => {
    const done = request => new Promise(resolve => request.onsuccess = () => resolve(request.result))
    const all = Object.entries(localStorage).filter(([key]) => key.startsWith("game")).sort()
    for (const { name } of await indexedDB.databases()) {
      const database = await done(indexedDB.open(name))
      for (const store of database.objectStoreNames) {
        all.push(await done(database.transaction(store).objectStore(store).getAll()))
      }

      database.close()
    }

    const plain = async value => {
      if (value instanceof Blob || value instanceof ArrayBuffer) return new Response(value).text()
      if (typeof value != "object" || value === null) return value
      return Promise.all(Object.values(value).map(plain))
    }

    return JSON.stringify(await plain(all))
  })
}

// The hire has to wait for the first pay, which would bring a save of its own.
const orders = [
  ["Send to The Teeth"],
  ["Hire Miss Anning for £90"],
  ["Send to Wreckers' Bight"],
  ["Add a helper"],
  ["Release a helper"],
  ["Recall"],
  ["Start afresh", "Wind up the firm"],
]

// Whatever the order, it's either saved, or else the tab says that it wasn't, has said what to do
// about that, and has touched nothing of the later release's.
const every_order = is_out_of_date => async browser => {
  const tab = await browser.open()
  if (is_out_of_date) await save_from_later_release(browser)
  else await (await browser.open({ path: "/blank" })).run(() => localStorage.game = "rubbish")
  await says(tab, warning)
  await sleep(2000)
  const first = await stored(tab)
  assert.equal(first.includes("stamp"), is_out_of_date)
  let last = first
  for (const labels of orders) {
    for (const label of labels) await tab.click(label)
    await sleep(300)
    const now = await stored(tab)
    assert.equal(now == last, is_out_of_date, `what's stored after ${labels}`)
    const text = await tab.run(() => document.body.innerText)
    assert.equal(text.includes(notice), is_out_of_date, `the notice after ${labels}`)
    if (is_out_of_date) await says(tab, warning)
    last = now
  }
}

await Promise.all([
  check("no order of an out-of-date tab replaces anything, and each says so", every_order(true)),
  check("every order of a tab that's up to date is saved", every_order(false)),
  check("a later release's save is kept, and the tab says what to do", later_release),
  check("with no later release about, an order puts the unreadable save aside", rubbish),
])
