// A killed browser keeps its files, but its ordinary storage goes back to how it was at some
// earlier time. test/crash.mjs kills a real one.
import json
import random
import test_tabs { BrowserTab, css, wait }
import ./helpers { figure, open_game, test_start }
import ./rules/firms { complete, firm_with, off_duty }
import ./rules/game { Game }
import ./rules/island { Stretch }
import ./spare { Spare }

with test_tabs

type Order = send | help | release | recall | draw | buy | switch_clerk | start_afresh

fn control(order: Order) -> Text {
  match order {
    :send => css("#row-strand .send")
    :help => css("button", text: "Add a helper")
    :release => css("button", text: "Release a helper")
    :recall => css("button", text: "Recall")
    :draw => css("#draw")
    :buy => css("#ware-rod button")
    :switch_clerk => css("#ware-clerk input")
    :start_afresh => css("[aria-label='Start afresh']")
  }
}

// Returns whether the order could be given.
fn give(tab: BrowserTab, order: Order) -> Bool {
  if tab.count(control(order)) == 0 or tab.is_disabled(control(order)) { return false }
  tab.click(control(order))
  if order == :start_afresh { tab.click("Wind up the firm") }
  true
}

// Any of the orders can be given in this game.
fn busy_game() -> Game {
  var firm = firm_with(:furlong)
  for stretch in Stretch.all {
    if stretch != :teeth and stretch != :strand { complete(edit firm, stretch, :furlong) }
  }

  expect firm.send(:teeth, :furlong) and firm.add_helper(:teeth)
  while firm.plot(:teeth).drawable() is none { _ = firm.work(1000) }
  off_duty(firm, test_start)
}

fn storage_of(tab: BrowserTab) -> Map<Text, Text?> {
  Map.of(tab.stored_keys(:local), key => (key, tab.stored(:local, key)))
}

fn crash(tab: BrowserTab, flushed: Map<Text, Text?>) {
  for key in tab.stored_keys(:local) { tab.store(:local, key, none, is_heard: false) }
  for key, text in flushed { tab.store(:local, key, text, is_heard: false) }
  tab.reload()
}

fn books(tab: BrowserTab) -> List<Text> {
  tab.texts(css("header dd, [id^=row-] .about, .ware, #drawn, #party, .toast[data-kind=warning]"))
    + ["{tab.count(css("#ware-clerk input:checked"))} on duty"]
}

// Plays the same game in two browsers, and kills one of them after each round of orders. Its
// storage loses that round, or all of them. Returns how many orders could be given.
fn expect_no_trace_of_crashes(rounds: [List<Order>], loses_all: Bool) -> Int {
  game = busy_game()
  steady = open_game(saved: game, browser: "steady", frame_rate: 1)
  shaky = open_game(saved: game, browser: "shaky", frame_rate: 1)
  var flushed = storage_of(shaky), given = 0
  wait(1s)
  for orders in rounds {
    if not loses_all { flushed = storage_of(shaky) }
    for order in orders {
      is_given = give(steady, order)
      expect give(shaky, order) == is_given
      if is_given { given += 1 }
    }

    wait(2s)
    steady.reload()
    crash(shaky, flushed)
    wait(3s)
    expect books(shaky) == books(steady)
  }

  given
}

test "each kind of order outlasts a crash" {
  set_time_limit(120s)
  expect expect_no_trace_of_crashes([[each(Order.all)]], each(false, true)) == 1
}

// A run takes seconds, so there are a few long ones, drawn from seeds.
test "a browser that keeps crashing has the same game as one that never does" {
  set_time_limit(120s)
  (seed, loses_all) = each((1, false), (2, false), (3, true), (4, true))
  var dice = random.new(seed), rounds = List<List<Order>>()
  for round in 0..6 {
    // A fresh start leaves few orders to give, so it's kept for the later rounds.
    kinds = Order.all.filter(order => order != :start_afresh or round >= 4)
    rounds.push([])
    for _ in 0..3 { rounds[round].push(kinds[dice.below(kinds.size)]) }
  }

  expect expect_no_trace_of_crashes(rounds, loses_all) >= 6
}

test "a game that has only been opened outlasts a crash that takes all ordinary storage" {
  tab = open_game(saved: Game { firm: firm_with(:half_mile), clock: test_start })
  before = books(tab)
  crash(tab, Map())
  wait(1s)
  expect books(tab) == before and figure(tab, "#idle") == "3 of 3"
}

test "an order outlasts a crash when the clock has been set back since the last one" {
  tab = open_game()
  tab.store(:local, "game.stamp", "{test_start + 86_400_000}")
  flushed = storage_of(tab)
  tab.click("Send to The Teeth")
  crash(tab, flushed)
  wait(8s)
  expect figure(tab, "#purse") == "£222 18s 5½d"
}

// An earlier release's tab saves its orders with no spare.
test "the spare doesn't undo what was saved after it" {
  tab = open_game()
  tab.click("Send to Long Strand")
  tab.store(:local, "game", json.encode(Game { firm: firm_with(:half_mile), clock: test_start }))
  tab.reload()
  wait(1s)
  expect figure(tab, "#idle") == "3 of 3"
}

test "a crash doesn't bring back an unreadable save, or lose it once it's been put aside" {
  tab = open_game()
  tab.store(:local, "game", "rubbish")
  flushed = storage_of(tab)
  tab.click("Send to The Teeth")
  crash(tab, flushed)
  wait(8s)
  expect figure(tab, "#purse") == "£222 18s 5½d" and figure(tab, ".toast") == ""
  expect tab.stored(:local, "game.unread") == "rubbish"
}

test "a spare that can't be read is treated as any unreadable save is" {
  tab = open_game(saved: Game { firm: firm_with(:half_mile), clock: test_start })
  tab.store_file("game.spare", json.encode(Spare { stamp: test_start + 60_000, save: "balloons" }))
  tab.reload()
  wait(1s)
  expect figure(tab, ".toast") == "Your saved game couldn't be read, so this is a new one. ×"
  expect figure(tab, "#idle") == "1 of 1" and tab.stored(:local, "game") == "balloons"
  tab.click("Send to The Teeth")
  tab.reload()
  wait(8s)
  expect figure(tab, "#purse") == "£222 18s 5½d" and tab.stored(:local, "game.unread") == "balloons"
}

test "two tabs' orders all outlast a crash, and both tabs come back to them" {
  set_time_limit(120s)
  (one, other) = (open_game(), open_game())
  one.click("Send to The Teeth")
  wait(8s)
  flushed = storage_of(one)
  other.click("Hire Miss Anning for £90")
  one.click("Send to Wreckers' Bight")
  other.close()
  crash(one, flushed)
  reopened = open_game()
  wait(10s)
  for tab in [one, reopened] {
    expect figure(tab, "#idle") == "2 of 2" and figure(tab, "#purse") == "£353 2s 5¾d"
  }
}

// The first release that kept a spare wrote this, 14 seconds before a test begins. The Teeth had
// been surveyed, Miss Anning hired, and Mr Pym sent to Wreckers' Bight.
const first_spare: Str = embed "first_spare.json"

test "a spare from the first release that kept one is put back" {
  tab = open_game()
  tab.store_file("game.spare", first_spare)
  crash(tab, Map())
  wait(1s)
  expect figure(tab, "#idle") == "2 of 2" and figure(tab, "#purse") == "£353 2s 5¾d"
  expect tab.count(css(".toast[data-kind=warning]")) == 0
  expect tab.stored(:local, "game.stamp") == "{test_start - 13_999}"
}

test "with no room to put a spare back, the newest readable game is played, until there is" {
  (text, idle_while_full, idle_after) = each(
    (json.decode<Spare>(first_spare).save, "2 of 2", "2 of 2"),
    ("balloons", "3 of 3", "1 of 1"),
  )

  tab = open_game(saved: Game { firm: firm_with(:half_mile), clock: test_start })
  before = storage_of(tab)
  tab.store_file("game.spare", json.encode(Spare { stamp: test_start + 60_000, save: text }))
  tab.set_storage_full(true)
  tab.reload()
  wait(1s)
  expect figure(tab, "#idle") == idle_while_full and storage_of(tab) == before
  tab.set_storage_full(false)
  tab.reload()
  wait(1s)
  expect figure(tab, "#idle") == idle_after
}
