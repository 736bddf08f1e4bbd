import test_tabs { BrowserTab, css, role, wait }
import ../helpers { figure, open_firm, open_game }
import ../rules/firm { Firm }
import ../rules/firms { complete, firm_of_twelve, firm_with }

with test_tabs

// A new game, once The Teeth have paid for a second surveyor.
fn open_with_two() -> BrowserTab {
  tab = open_game()
  tab.click("Send to The Teeth")
  wait(7s)
  tab.click("Hire Miss Anning for £90")
  tab
}

// Wreckers' Bight is a frame from its end, and pays what it would to one surveyor.
fn expect_wreckers_to_end(tab: BrowserTab) {
  expect figure(tab, "#purse") == "£132 18s 5½d" and tab.is_visible(css("#under-way"))
  wait(250ms)
  expect tab.texts(css("#report dt"))[0] == "11 steps × 1 mi"
  expect tab.texts(css("#report dd"))[1] == "+ 553 ft 7 in"
  expect figure(tab, "#report dd.pay") == "£220 4s ¼d" and figure(tab, "#idle") == "2 of 2"
  wait(5s)
  expect figure(tab, "#purse") == "£353 2s 5¾d"
}

test "a party of two takes half the time, for the same report and pay" {
  tab = open_with_two()
  tab.click("Send to Wreckers' Bight")
  expect figure(tab, "#party") == "Mr Pym, at 90 steps a minute."
  tab.click(each("Add a helper", "Help at Wreckers' Bight"))
  expect figure(tab, "#party") == "Mr Pym and Miss Anning, at 180 steps a minute."
  expect figure(tab, "#row-wreckers .send") == "Help" and figure(tab, "#idle") == "0 of 2"
  expect tab.is_disabled("Add a helper") and tab.is_disabled("Help at Wreckers' Bight")
  wait(3750ms)
  expect_wreckers_to_end(tab)
}

test "a helper who comes and goes speeds up just the time between" {
  tab = open_with_two()
  tab.click("Send to Wreckers' Bight")
  wait(2s)
  tab.click("Add a helper")
  expect figure(tab, "#row-wreckers small") == "Mr Pym + 1, step 3"
  wait(2s)
  tab.click("Release a helper")
  expect figure(tab, "#row-wreckers small") == "Mr Pym, step 9"
  expect tab.is_disabled("Release a helper")
  wait(1750ms)
  expect_wreckers_to_end(tab)
}

test "the time left goes by the party's pace, and any other time is for one surveyor" {
  set_time_limit(120s)
  tab = open_firm(firm_with(:fathom))
  other_row = figure(tab, "#row-gannet small")
  tab.click("Survey it")
  expect figure(tab, "#outlook") == "Expect about £1,501 in 1 hr 41 min."
  for (more, time) in [(1, "51 min"), (2, "25 min"), (4, "13 min")] {
    for _ in 0..more { tab.click("Add a helper") }
    expect figure(tab, "#outlook") == "Expect about £1,501 in {time}."
  }

  names =
    "Mr Pym, Miss Anning, Mr Okoro, Dr Fry, Mrs Lal, Lt von Koch, Widow Tallow and Young Benoît"
  expect figure(tab, "#party") == "{names}, at 5,760 steps a minute."
  expect figure(tab, "#row-teeth small") == "Mr Pym + 7, step 0"
  expect figure(tab, "#row-gannet small") == other_row
  tab.click("Recall")
  expect figure(tab, "#idle") == "8 of 8"
  expect figure(tab, "#advice") == "The graph suggests about £1,501 in 1 hr 41 min."
  tab.click("Carry on")
  expect figure(tab, "#party") == "Mr Pym, at 720 steps a minute."
}

test "a party's order of joining is kept through a reload" {
  tab = open_firm(firm_with(:furlong))
  for order in ["Send to The Teeth", "Send to Loch Dreich", "Help at The Teeth"] {
    tab.click(order)
  }

  tab.click("Loch Dreich")
  tab.click("Recall")
  tab.click("Help at The Teeth")
  tab.reload()
  wait(1s)
  expect figure(tab, "#party") == "Mr Pym, Mr Okoro and Miss Anning, at 360 steps a minute."
  tab.click("Release a helper")
  tab.reload()
  wait(1s)
  expect figure(tab, "#party") == "Mr Pym and Mr Okoro, at 240 steps a minute."
}

test "a double click on Send doesn't also bring a helper, though one on Help brings two" {
  tab = open_firm(firm_with(:furlong))
  tab.double_click(css("#row-teeth .send"))
  expect figure(tab, "#row-teeth small") == "Mr Pym, step 0"
  tab.double_click(css("#row-teeth .send"))
  expect figure(tab, "#row-teeth small") == "Mr Pym + 2, step 0"
}

test "two tabs share a party, and its survey is paid once" {
  set_time_limit(120s)
  var firm = Firm()
  complete(edit firm, :teeth, :mile)
  expect firm.buy(:surveyor)
  (one, other) = (open_firm(firm), open_game())
  one.click("Send to Wreckers' Bight")
  other.click("Help at Wreckers' Bight")
  expect one.is_disabled("Add a helper")
  wait(5s)
  for tab in [one, other] {
    expect figure(tab, "#purse") == "£353 2s 5¾d" and figure(tab, "#idle") == "2 of 2"
  }
}

// The first three hired are on The Teeth, and the other two on Gannet Cliffs.
fn open_three_and_two() -> BrowserTab {
  tab = open_firm(firm_with(:half_furlong))
  tab.click("Send to The Teeth")
  for _ in 0..2 { tab.click("Add a helper") }
  tab.click("Send to Gannet Cliffs")
  expect figure(tab, "#borrowing, #lenders") == ""
  tab.click("Add a helper")
  tab
}

test "with nobody idle, an order borrows the last helper of the largest party elsewhere" {
  set_time_limit(120s)
  tab = open_three_and_two()
  tab.click("Long Strand")
  expect figure(tab, "#borrowing") == "The next to go would be Mr Okoro, borrowed from The Teeth."
  tab.click("Survey it")
  expect figure(tab, "#party") == "Mr Okoro, at 120 steps a minute."
  tab.click("Send to Picnic Sands")
  expect figure(tab, "#party") == "Miss Anning, at 120 steps a minute."

  tab.click("Gannet Cliffs")
  expect tab.is_disabled("Add a helper") and figure(tab, "#borrowing") == ""
  tab.click("The Teeth")
  expect figure(tab, "#borrowing")
    == "The next to go would be Mrs Lal, borrowed from Gannet Cliffs."
  tab.click("Add a helper")
  expect figure(tab, "#party") == "Mr Pym and Mrs Lal, at 240 steps a minute."
  expect tab.is_disabled("Add a helper") and figure(tab, "#row-gannet small") == "Dr Fry, step 0"
}

test "the list says where its buttons would borrow from, until there are only leaders" {
  set_time_limit(120s)
  tab = open_three_and_two()
  from_teeth = "Nobody is idle, so these borrow from The Teeth."
  for stretch in ["Long Strand", "Picnic Sands"] {
    expect figure(tab, "#lenders") == "{from_teeth} Help there borrows from Gannet Cliffs."
    tab.click("Send to {stretch}")
  }

  expect figure(tab, "#lenders") == "Nobody is idle, so these borrow from Gannet Cliffs."
  tab.click("Send to Loch Dreich")
  expect figure(tab, "#lenders") == "" and tab.count(css(".send:enabled")) == 0
}

test "Carry on borrows too, and a rod that's been used gives no warning of it" {
  set_time_limit(120s)
  tab = open_three_and_two()
  tab.click("Recall")
  for _ in 0..2 { tab.click("Help at The Teeth") }
  tab.click("Gannet Cliffs")
  expect figure(tab, "#borrowing") == "The next to go would be Mrs Lal, borrowed from The Teeth."
  tab.type("Rod", "mile rod ✓")
  expect figure(tab, "#borrowing") == ""
  tab.type("Rod", "half-furlong rod")
  tab.click("Carry on")
  expect figure(tab, "#party") == "Mrs Lal, at 120 steps a minute."
}

test "a party can be made up and let go by keyboard" {
  tab = open_firm(firm_with(:furlong))
  tab.focus("Send to The Teeth")
  for _ in 0..2 { tab.press("enter") }
  expect figure(tab, "#row-teeth small") == "Mr Pym + 1, step 0"
  tab.focus("Recall")
  tab.press("tab")
  for _ in 0..3 { tab.press("enter") }
  expect figure(tab, "#row-teeth small") == "Mr Pym + 3, step 0"

  // Tab goes on from a button that has just been disabled.
  tab.press("tab")
  for _ in 0..4 { tab.press("space") }
  expect figure(tab, "#row-teeth small") == "Mr Pym, step 0"
  tab.press("shift+tab")
  expect tab.is_focused("Add a helper")
}

test "the longest name at the head of twelve fits the list and the panel, on a phone too" {
  set_time_limit(120s)
  var firm = firm_of_twelve()
  expect firm.send(:loch, :foot)
  for _ in 0..5 { expect firm.add_helper(:loch) }
  expect firm.send(:wreckers, :foot)
  firm.recall(:loch)
  while firm.add_helper(:wreckers) {}
  _ = firm.work(180_000)
  tab = open_firm(firm)
  expect figure(tab, "#row-wreckers small") == "Widow Tallow + 11, step 129,780"
  expect not tab.overflows_horizontally(css("#row-wreckers .about"))
  tab.resize(360, 740)
  tab.click("Wreckers' Bight")
  expect not tab.overflows_horizontally(css("#row-wreckers .about"))
  warning = tab.bounding_box(css("#lenders"))
  expect warning.y + warning.height <= 740.5
  tab.click(role(:tab, "Wreckers' Bight"))
  expect not tab.overflows_horizontally(css(".panel"))
  tab.click("Release a helper")
  expect figure(tab, "#idle") == "1 of 12" and not tab.overflows_horizontally(css("html"))
}
