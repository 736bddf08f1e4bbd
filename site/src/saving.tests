import json
import test_tabs { BrowserTab, css, wait }
import ./attention { Attention }
import ./helpers { figure, open_game, test_start }
import ./rules/firms { firm_with, off_duty }
import ./words

with test_tabs

test "a survey carries on through a reload, and is paid once" {
  tab = open_game()
  tab.click("Send to The Teeth")
  wait(3s)
  tab.reload()
  wait(2s)
  expect figure(tab, "#row-teeth small") == "Mr Pym, step 7"
  wait(2s)
  expect figure(tab, ".windfall") == "+£222 18s 5½d"
  tab.reload()
  wait(1s)
  expect figure(tab, "#purse") == "£222 18s 5½d" and tab.count(css(".toast")) == 0
}

test "the clerk can be stood down, and that's remembered" {
  tab = open_game(saved: Game { firm: firm_with(:furlong), clock: test_start })
  wait(2s)
  expect figure(tab, "#idle") == "0 of 4"
  tab.click("On duty")
  tab.click("Recall")
  tab.reload()
  wait(3s)
  expect figure(tab, "#idle") == "1 of 4" and not tab.is_checked("On duty")
}

test "two tabs share one firm, and can't spend or earn the same money twice" {
  set_time_limit(120s)
  (one, other) = (open_game(), open_game())
  one.click("Send to The Teeth")
  wait(1s)
  expect other.is_disabled("Help at The Teeth")
  wait(7s)
  other.click("Buy Stout boots for £120")
  one.click("Hire Miss Anning for £90")
  wait(20s)
  for tab in [one, other] {
    expect figure(tab, "#purse") == "£12 18s 5½d" and figure(tab, "#idle") == "2 of 2"
  }
}

test "a save with money that no survey earned is refused" {
  tab = open_game(saved: Game { firm: Firm() })
  text = tab.stored(:local, "game") else panic("nothing was saved")
  tab.store(:local, "game", text.replace(`"purse":0`, `"purse":96000`))
  tab.reload()
  wait(1s)
  expect tab.is_visible("Your saved game couldn't be read, so this is a new one.")
  expect figure(tab, "#purse") == "£0"
}

test "play goes on when nothing can be saved" {
  tab = open_game()
  tab.set_storage_full(true)
  tab.click("Send to The Teeth")
  wait(8s)
  tab.click("Hire Miss Anning for £90")
  expect figure(tab, "#purse") == "£132 18s 5½d" and figure(tab, "#idle") == "2 of 2"
}

test "a tab that was hidden has the orders that were given meanwhile" {
  set_time_limit(120s)
  hidden = open_game()
  hidden.click("Send to The Teeth")
  hidden.hide()
  other = open_game()
  wait(8s)
  other.click("Hire Miss Anning for £90")
  other.close()
  wait(1m)
  hidden.show()
  wait(1s)
  expect figure(hidden, "#purse") == "£132 18s 5½d" and figure(hidden, "#idle") == "2 of 2"
}

test "a save whose survey has been given steps that it never took is refused" {
  var begun = Game { firm: Firm(), clock: test_start }
  expect begun.firm.send(:teeth, :mile)
  forged = json.encode(begun).replace(`"steps":0`, `"steps":5000`)
  tab = open_game()
  tab.store(:local, "game", forged, is_heard: false)
  tab.reload()
  wait(8s)
  expect figure(tab, "#purse") == "£0" and figure(tab, "#row-teeth small") == "Not yet surveyed"
  expect tab.is_visible("Your saved game couldn't be read, so this is a new one.")
}

// The pegs are driven by the browser's arithmetic, and have to agree with the almanac's to the bit.
test "a long survey is read back after it has passed a milestone" {
  set_time_limit(120s)
  var late = off_duty(firm_with(:perch), test_start - 900_000)
  expect late.firm.send(:teeth, :perch)
  tab = open_game(saved: late)
  wait(750ms)
  tab.click("Recall")
  tab.reload()
  wait(1s)

  // That's fifteen minutes and a second, at the jolly boats' 720 steps a minute.
  expect figure(tab, "#row-teeth small") == "Called off, step 10,812"
  expect tab.count(css(".toast")) == 0
}

test "a tab that was frozen, and heard of no saves, reads the newest on waking" {
  tab = open_game()
  tab.hide()
  var elsewhere = Game { firm: Firm(), clock: test_start }
  expect elsewhere.firm.send(:teeth, :mile)
  tab.store(:local, "game", json.encode(elsewhere), is_heard: false)
  wait(10s)
  tab.show()
  wait(1s)
  expect tab.is_visible("While you were away, 1 survey brought in £222 18s 5½d.")
}

test "a clerk who's stood down just before the page closes sends nobody" {
  tab = open_game(saved: Game { firm: firm_with(:furlong), clock: test_start })
  tab.click("On duty")
  tab.reload()
  wait(3s)
  expect figure(tab, "#idle") == "4 of 4"
}

test "time away doesn't undo what couldn't be saved" {
  tab = open_game()
  tab.click("Send to The Teeth")
  wait(8s)
  tab.set_storage_full(true)
  tab.click("Hire Miss Anning for £90")
  tab.hide()
  wait(1m)
  tab.show()
  wait(1s)
  expect figure(tab, "#purse") == "£132 18s 5½d" and figure(tab, "#idle") == "2 of 2"
}

const other_save_warning = "Another tab saved a game that can't be read here. If your next order can't be saved, this page is out of date, so reload it."

test "an open tab warns of a save that it can't read, and doesn't save over it unasked" {
  tab = open_game()
  tab.click("Send to The Teeth")
  tab.store(:local, "game", "a later version's game")
  wait(8s)
  expect tab.stored(:local, "game") == "a later version's game"
  expect figure(tab, "#purse") == "£222 18s 5½d" and tab.is_visible(other_save_warning)

  tab.click("Hire Miss Anning for £90")
  expect tab.stored(:local, "game.unread") == "a later version's game"
}

test "an open tab keeps its game when the save is removed" {
  tab = open_game()
  tab.click("Send to The Teeth")
  wait(8s)
  tab.store(:local, "game", none)
  wait(1s)
  expect figure(tab, "#purse") == "£222 18s 5½d"
}

// Two payments come in meanwhile, and The Teeth take long enough for a regular save.
test "whatever becomes of the save, play goes on, and only an order replaces it" {
  set_time_limit(120s)
  var busy = Game { firm: firm_with(:quarter_mile), clock: test_start }
  expect busy.firm.send(:teeth, :quarter_mile) and busy.firm.send(:sands, :quarter_mile)
  honest = json.encode(busy)
  text: Text? = each(none, "", honest.first_bytes(500), honest.replace("pym", "darwin"))
  tab = open_game(saved: busy)
  tab.set_frame_rate(1)
  is_away = each(false, true)
  if is_away { tab.hide() }
  tab.store(:local, "game", text)
  wait(30s)
  if is_away { tab.show() }
  wait(2s)
  expect busy.run_until(test_start + 32_000).size == 2
  expect figure(tab, "#purse") == words.money(busy.firm.purse)
  expect tab.count(css(".toast[data-kind=warning]")) == (if text is none { 0 } else { 1 })
  expect text is none or tab.stored(:local, "game") == text

  tab.click("Send to Long Strand")
  tab.reload()
  wait(1s)
  expect figure(tab, "#purse") == words.money(busy.firm.purse)
}

// A day's work with the perch rod takes a few frames to add up.
fn open_after_a_day() -> BrowserTab {
  tab = open_game(saved: Game { firm: firm_with(:perch), clock: test_start - 86_400_000 })
  expect tab.is_visible(css(".catching-up"))
  tab
}

// The same game, as another tab has it once that's done.
fn caught_up() -> Game {
  var done = Game { firm: firm_with(:perch), clock: test_start - 86_400_000 }
  _ = done.run_until(test_start)
  done
}

test "a tab that was frozen while adding up doesn't undo what was bought meanwhile" {
  set_time_limit(120s)
  tab = open_after_a_day()
  tab.hide()
  var elsewhere = caught_up()
  expect elsewhere.firm.buy(:rod)
  tab.store(:local, "game", json.encode(elsewhere), is_heard: false)
  wait(10s)
  tab.show()
  wait(5s)
  tab.reload()
  wait(1s)
  expect figure(tab, "#ware-rod strong") == "Yard rod"
}

// The other tab's order comes just before each kind of save that this one makes by itself: the
// regular one, a payment's, and the one after time away.
test "no save of a tab's own undoes an order that it hasn't heard of" {
  set_time_limit(120s)
  (watched, away) = each((20s, 0s), (4s, 0s), (4s, 1m))
  var elsewhere = Game { firm: firm_with(:quarter_mile), clock: test_start }
  expect elsewhere.firm.send(:teeth, :quarter_mile) and elsewhere.firm.send(:sands, :quarter_mile)
  tab = open_game(saved: elsewhere)
  wait(watched)
  _ = elsewhere.run_until(test_start + 4000)
  elsewhere.firm.recall(:teeth)
  tab.hide()
  tab.store(:local, "game", json.encode(elsewhere), is_heard: false)
  wait(away)
  tab.show()
  wait(8s)
  tab.reload()
  wait(1s)
  expect figure(tab, "#row-teeth small") == "Called off, step 8"
}

test "a tab doesn't announce part of the back pay when another has added it all up" {
  set_time_limit(120s)
  tab = open_after_a_day()
  wait(250ms)
  expect tab.is_visible(css(".catching-up")) and figure(tab, "#coast") != "198.58 mi"
  tab.store(:local, "game", json.encode(caught_up()))
  wait(1s)
  expect figure(tab, "#coast") == "234.09 mi" and figure(tab, ".toast") == ""
}

test "whenever a save arrives, the welcome back is for just what's added to that one" {
  set_time_limit(120s)
  (arriving, welcome) = each(
    (Game { firm: Firm(), clock: test_start }, ""),
    (
      Game { firm: firm_with(:perch), clock: test_start - 3_600_000 },
      "While you were away, 10 surveys brought in £2,343 6s 2d. ×",
    ),
  )

  tab = open_after_a_day()
  wait(each(0ms, 250ms))
  tab.store(:local, "game", json.encode(arriving))
  wait(5s)
  expect figure(tab, ".toast") == welcome
}

type Elsewhere {}

Elsewhere is Attention {
  fn is_here(self) -> Bool { false }
}

// A browser has no lock on its storage, so a save from here could cross an order in another window.
test "a window that isn't being used saves nothing by itself" with Attention = Elsewhere {} {
  tab = open_game()
  tab.click("Send to The Teeth")
  ordered = tab.stored(:local, "game")
  wait(8s)
  expect figure(tab, "#purse") == "£222 18s 5½d" and tab.stored(:local, "game") == ordered

  tab.reload()
  wait(1s)
  expect figure(tab, "#purse") == "£222 18s 5½d"
}

type BackIn { seconds: Int }

BackIn is Attention {
  fn is_here(self) -> Bool { Clock.now().ms() >= test_start + 1000 * @seconds }
}

// That takes in both payments and a regular save, or else the save after time away.
test "work is saved only once the player is back" with Attention = BackIn { seconds: 35 } {
  set_time_limit(120s)
  var busy = Game { firm: firm_with(:quarter_mile), clock: test_start - each(0, 60_000) }
  expect busy.firm.send(:teeth, :quarter_mile) and busy.firm.send(:sands, :quarter_mile)
  tab = open_game(saved: busy)
  tab.set_frame_rate(1)
  wait(34s)
  expect figure(tab, "#idle") == "4 of 4" and tab.stored(:local, "game") == json.encode(busy)

  // The fake's clock lags during a wait, so it's the second of these that finds the player back.
  wait(2s)
  wait(2s)
  expect busy.run_until(test_start + 38_000).size == 2
  expect audit.read_game(tab.stored(:local, "game") else "")?.firm == busy.firm
}
