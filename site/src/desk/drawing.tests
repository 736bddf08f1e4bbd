import test_tabs { BrowserTab, css, role, wait }
import ../helpers { figure, open_firm, open_game }
import ../rules/firms { after_steps, firm_back_at_marbles, firm_that_drew, firm_with }
import ../rules/saves { save_before_drawing }

with test_tabs

// With the mile rod, step n is taken 2n/3 seconds after this.
fn start_the_teeth() -> BrowserTab {
  tab = open_game()
  tab.click("Send to The Teeth")
  tab
}

test "pay can be drawn at each step past the record, and the end brings the rest" {
  set_time_limit(120s)
  tab = start_the_teeth()
  wait(4500ms)
  expect figure(tab, "#row-teeth small") == "Mr Pym, step 6" and tab.is_disabled("Draw pay")
  expect figure(tab, "#drawn") == ""
  wait(250ms)
  expect figure(tab, "#row-teeth small") == "Mr Pym, step 7"
  tab.click("Draw £30")
  expect figure(tab, "#purse") == "£30 7s 3½d" and tab.is_disabled("Draw pay")
  expect figure(tab, "#drawn") == "£30 7s 3½d drawn so far." and figure(tab, ".windfall") == ""
  expect figure(tab, "#row-teeth .record") == "6.54 mi" and figure(tab, "#coast") == "56.86 mi"
  expect tab.count(css(".measured")) == 1
  wait(500ms)
  expect figure(tab, "#row-teeth small") == "Mr Pym, step 7" and tab.is_disabled("Draw pay")
  wait(250ms)
  expect figure(tab, "#row-teeth small") == "Mr Pym, step 8" and tab.is_enabled("Draw £66")

  wait(750ms)
  expect figure(tab, "#row-teeth small") == "Mr Pym, step 9"
  tab.click("Draw £132")
  expect figure(tab, "#drawn") == "£162 7s 3½d drawn so far."
  wait(500ms)
  expect figure(tab, ".windfall") == "+£60 11s 2d" and figure(tab, "#draw, #drawn") == ""
  expect figure(tab, "#report dd.pay") == "£222 18s 5½d" and figure(tab, "#purse") == "£222 18s 5½d"
  expect tab.texts(css("#report dd"))[3] == "− 6 mi 2,850 ft 10 in"
  expect tab.count(css(".measured")) == 2
}

test "drawn pay can be spent and counts as earned, and time away brings the rest" {
  set_time_limit(120s)
  tab = start_the_teeth()
  wait(5500ms)
  tab.click("Draw £96")
  tab.click("Hire Miss Anning for £90")
  expect figure(tab, "#purse") == "£6 7s 3½d"
  tab.click("Field book")
  expect figure(tab, "#book-total") == "Earned £96 7s 3½d, and spent £90."
  tab.close()
  wait(1m)

  later = open_game()
  expect later.is_visible("While you were away, 1 survey brought in £126 11s 2d.")
  expect figure(later, "#purse") == "£132 18s 5½d"
  later.click("Field book")
  expect figure(later, "#book-total") == "Earned £222 18s 5½d, and spent £90."
}

test "a survey whose whole steps never pass the record has nothing to draw" {
  set_time_limit(120s)
  tab = open_game()
  tab.click("Send to Loch Dreich")
  for _ in 0..21 {
    wait(250ms)
    expect tab.is_disabled("Draw pay")
  }

  expect figure(tab, "#row-loch small") == "Mr Pym, step 7"
  wait(250ms)
  expect figure(tab, ".windfall") == "+£24 7s ¼d" and figure(tab, "#purse") == "£24 7s ¼d"
}

test "a recalled survey can be drawn on while its own rod is chosen, and stays recalled" {
  set_time_limit(120s)
  var firm = after_steps(firm_back_at_marbles(), :marbles, :fathom, 8000)
  firm.recall(:marbles)
  tab = open_firm(firm, at: :marbles)
  tab.type("Rod", "perch rod")
  expect tab.count(css("#draw")) == 0
  tab.type("Rod", "fathom rod")
  tab.click("Draw £260")
  expect figure(tab, "#purse") == words.money(firm.purse + 8000 * 72 - 326_324)
  expect figure(tab, "#drawn") == "£260 1s 7d drawn so far."
  wait(1s)
  expect figure(tab, "#row-marbles small") == "Called off, step 8,000"
  expect figure(tab, "#advice").ends_with("It will pay at least £260.")

  tab.click("Carry on")
  tab.hide()
  wait(1h)
  tab.show()
  wait(1s)
  expect tab.is_visible("While you were away, 1 survey brought in £363 7s 4¼d.")
  expect figure(tab, "#report dd.pay") == "£623 8s 11¼d"
  expect figure(tab, "#purse") == words.money(firm.purse + 924_833 - 326_324)
}

test "under a penny can't be drawn, and a draw brings its odd farthings" {
  set_time_limit(120s)
  var firm = firm_with(:yard)
  expect firm.plot(:rattle).account.record == 408_417
  firm = after_steps(firm, :rattle, :yard, 11_345)
  firm.recall(:rattle)
  expect open_firm(firm, at: :rattle).is_disabled("Draw pay")

  firm = after_steps(firm, :rattle, :yard, 1)
  firm.recall(:rattle)
  tab = open_firm(firm, at: :rattle)
  expect figure(tab, "#row-rattle small") == "Called off, step 11,346"
  tab.click("Draw 9 pence")
  expect figure(tab, "#drawn") == "9¾d drawn so far."
  expect figure(tab, "#purse") == words.money(firm.purse + 39)
}

fn open_old_save() -> BrowserTab {
  tab = open_game()
  tab.store(:local, "game", save_before_drawing, is_heard: false)
  tab.reload()
  wait(1s)
  tab.click("Wreckers' Bight")
  tab
}

test "an older save has nothing drawn, and a double click draws once, for good" {
  set_time_limit(120s)
  tab = open_old_save()
  wait(3s)
  expect tab.is_checked("On duty") and figure(tab, "#drawn") == ""
  expect figure(tab, "#purse") == "£4,660 2s 1¾d"
  tab.double_click("Draw £703")
  expect figure(tab, "#purse") == "£5,363 13s 1½d"
  tab.reload()
  wait(1s)
  tab.click("Wreckers' Bight")
  expect figure(tab, "#purse") == "£5,363 13s 1½d" and tab.is_disabled("Draw pay")
  expect figure(tab, "#drawn") == "£703 10s 11¾d drawn so far."
  expect figure(tab, "#row-wreckers small") == "Called off, step 604,800"
}

test "the panel says that what's drawn outlasts a survey that's given up" {
  set_time_limit(120s)
  ahead = "has been drawn ahead, and will come out of the next pay here."
  tab = open_firm(firm_that_drew(), at: :teeth)
  purse = figure(tab, "#purse")
  expect figure(tab, "#drawn") == "£360 7s 3½d drawn so far."
  tab.type("Rod", "mile rod")
  expect figure(tab, "#drawn") == "£360 7s 3½d {ahead}"
  tab.click("Survey it")
  wait(6250ms)
  expect figure(tab, "#row-teeth small") == "Mr Pym, step 9" and tab.is_disabled("Draw pay")
  expect figure(tab, "#drawn") == "£360 7s 3½d {ahead}"
  wait(750ms)
  expect figure(tab, "#report dd.pay") == "£222 18s 5½d" and figure(tab, ".windfall") == "+£0"
  expect figure(tab, "#drawn") == "£137 8s 10d {ahead}" and figure(tab, "#purse") == purse

  // Gannet Cliffs and Wreckers' Bight paid £303 19s ¾d between them.
  tab.click("Field book")
  expect figure(tab, "#book-total") == "Earned £664 6s 4¼d, and spent £340."
}

test "the keyboard stays with the button from one draw to the next, until it's moved on" {
  set_time_limit(120s)
  tab = start_the_teeth()
  wait(4750ms)
  tab.focus("Watch")
  tab.press("shift+tab")
  expect tab.is_focused("Draw £30")
  tab.press("enter")
  expect tab.is_disabled("Draw pay")
  wait(750ms)
  tab.press("space")
  expect figure(tab, "#drawn") == "£96 7s 3½d drawn so far."
  tab.press("tab")
  wait(750ms)
  expect tab.is_enabled("Draw £66") and tab.is_focused("Watch")
}

test "a recalled survey is drawn on by keyboard on a phone, and isn't carried on by that" {
  set_time_limit(120s)
  tab = open_old_save()
  tab.resize(360, 740)
  tab.click(role(:tab, "Wreckers' Bight"))
  tab.focus("Carry on")
  tab.press("tab")
  tab.press("enter")
  expect figure(tab, "#drawn") == "£703 10s 11¾d drawn so far." and tab.is_enabled("Carry on")
  expect not tab.overflows_horizontally(css(".panel"))
  tab.press("shift+tab")
  tab.press("enter")
  wait(1s)
  expect tab.is_visible(css("#under-way")) and tab.is_enabled(css("#draw"))
  expect not tab.overflows_horizontally(css(".panel"))
  expect not tab.overflows_horizontally(css("html"))
}

test "two tabs can't draw for the same steps" {
  set_time_limit(120s)
  (one, other) = (start_the_teeth(), open_game())
  wait(4500ms)
  expect other.is_enabled("Draw £30")
  one.click("Draw £30")
  expect other.is_disabled("Draw pay")
  wait(750ms)
  other.click("Draw £66")
  expect figure(one, "#purse") == "£96 7s 3½d"
  wait(2s)
  for tab in [one, other] { expect figure(tab, "#purse") == "£222 18s 5½d" }
}
