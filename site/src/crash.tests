// A killed browser keeps its files, but its ordinary storage goes back to how it was at some
// earlier time. test/crash.mjs kills a real one.
import json
import test_tabs { BrowserTab, css, open_blank_tab, wait }
import ./helpers { test_start }
import ./rules/firms { complete, firm_with }
import ./rules/game { Game }
import ./rules/island { Stretch }

with test_tabs

type Order = send | help | release | recall | draw | buy | switch_clerk | start_afresh

fn control(order: Order) -> Text {
  match order {
    :send => css("#row-strand .send")
    :help => css("button", text: "Add a helper")
    :release => css("button", text: "Release a helper")
    :recall => css("button", text: "Recall")
    :draw => css("#draw")
    :buy => css("#ware-rod button")
    :switch_clerk => css("#ware-clerk input")
    :start_afresh => css("[aria-label='Start afresh']")
  }
}

// Returns whether the order could be given.
fn give(tab: BrowserTab, order: Order) -> Bool {
  if tab.count(control(order)) == 0 or tab.is_disabled(control(order)) { return false }
  tab.click(control(order))
  if order == :start_afresh { tab.click("Wind up the firm") }
  true
}

// Any of the orders can be given in this game.
fn busy_game() -> Game {
  var firm = firm_with(:furlong)
  for stretch in Stretch.all {
    if stretch != :teeth and stretch != :strand { complete(edit firm, stretch, :furlong) }
  }

  expect firm.send(:teeth, :furlong) and firm.add_helper(:teeth)
  while firm.plot(:teeth).drawable() is none { _ = firm.work(1000) }
  Game { firm, clock: test_start, is_clerk_on_duty: false }
}

fn open_in(browser: Str, game: Game) -> BrowserTab {
  tab = open_blank_tab(browser: browser)
  tab.set_frame_rate(1)
  tab.set_reduced_motion(true)
  tab.store(:local, "game", json.encode(game))
  tab.visit("/")
  tab
}

fn storage_of(tab: BrowserTab) -> Map<Text, Text?> {
  Map.of(tab.stored_keys(:local), key => (key, tab.stored(:local, key)))
}

fn crash(tab: BrowserTab, flushed: Map<Text, Text?>) {
  for key in tab.stored_keys(:local) { tab.store(:local, key, none, is_heard: false) }
  for key, text in flushed { tab.store(:local, key, text, is_heard: false) }
  tab.reload()
}

fn books(tab: BrowserTab) -> List<Text> {
  tab.texts(css("header dd, [id^=row-] .about, .ware, #drawn, #party, .toast[data-kind=warning]"))
    + ["{tab.count(css("#ware-clerk input:checked"))} on duty"]
}

// Plays the same game in two browsers, and kills one of them after each round of orders. Its
// storage loses that round, or all of them. Returns how many orders could be given.
fn expect_no_trace_of_crashes(rounds: [List<Order>], loses_all: Bool) -> Int {
  game = busy_game()
  (steady, shaky) = (open_in("steady", game), open_in("shaky", game))
  var flushed = storage_of(shaky), given = 0
  wait(1s)
  for orders in rounds {
    if not loses_all { flushed = storage_of(shaky) }
    for order in orders {
      is_given = give(steady, order)
      expect give(shaky, order) == is_given
      if is_given { given += 1 }
    }

    wait(2s)
    steady.reload()
    crash(shaky, flushed)
    wait(3s)
    expect books(shaky) == books(steady)
  }

  given
}

test "each kind of order outlasts a crash" {
  set_time_limit(120s)
  expect expect_no_trace_of_crashes([[each(Order.all)]], each(false, true)) == 1
}

test "a browser that keeps crashing has the same game as one that never does" (
  rounds: [[Order; 3]; 3],
  loses_all: Bool,
) {
  set_time_limit(120s)
  _ = expect_no_trace_of_crashes(rounds.map(orders => orders.list()), loses_all)
}
