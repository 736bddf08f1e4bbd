import json
import test_tabs { BrowserTab, wait }
import ../helpers { figure, open_game, test_start }
import ../rules/firms { complete, firm_with, survey_all }
import ../rules/game { Game }

with test_tabs

// These two pay £222 and £220 to the mile rod.
fn earn_443_pounds(tab: BrowserTab) {
  tab.click("Send to The Teeth")
  wait(8s)
  tab.click("Send to Wreckers' Bight")
  wait(9s)
}

test "nothing can be bought with an empty purse" {
  tab = open_game()
  expect tab.is_disabled("Buy half-mile rod for £250")
    and tab.is_disabled("Hire Miss Anning for £90")
  expect figure(tab, "#ware-clerk small") == "Needs the furlong rod"
}

test "a shorter rod makes the same stretch longer" {
  tab = open_game()
  earn_443_pounds(tab)
  expect figure(tab, "#purse") == "£443 2s 5¾d"
  tab.click("Buy half-mile rod for £250")
  expect figure(tab, "#purse") == "£193 2s 5¾d"
  expect figure(tab, "#row-teeth small") == "About £196 in 18 sec"

  // A quarter-mile rod would find 16.77 and 17.43 miles, where this one finds 12.90 and 13.91.
  expect figure(tab, "#ware-rod p") == "¼ mi long. The graphs suggest £487."
  tab.click("Send to The Teeth")
  wait(6s)
  expect figure(tab, ".legend li") == "half-mile rod | mile rod"

  // The graph suggests 12.90 miles, or 25 steps, of which 9 have been taken.
  expect figure(tab, "#outlook") == "Expect about £196 in 12 sec."
  wait(10s)
  expect figure(tab, "#row-teeth .record") == "9.92 mi"
  wait(1s)

  // That's 141,414 inches more, which is £147 6s 1½d.
  expect figure(tab, "#row-teeth .record") == "12.15 mi" and figure(tab, "#purse") == "£340 8s 7¼d"
}

test "two surveyors work at once, and boots speed up both" {
  tab = open_game()
  earn_443_pounds(tab)
  tab.click("Hire Miss Anning for £90")
  tab.click("Buy Stout boots for £120")
  tab.click("Send to Loch Dreich")
  tab.click("Send to Devil's Stair")
  wait(2800ms)
  expect figure(tab, "#row-loch small") == "Mr Pym, step 5"
  expect figure(tab, "#row-stair small") == "Miss Anning, step 5"
  expect figure(tab, "#idle") == "0 of 2"
}

test "a double click doesn't also buy the next thing on the shelf" {
  tab = open_game()
  earn_443_pounds(tab)
  for stretch in ["Gannet Cliffs", "Devil's Stair"] {
    tab.click("Send to {stretch}")
    wait(5s)
  }

  tab.double_click("Buy half-mile rod for £250")
  expect tab.is_enabled("Buy quarter-mile rod for £350")
}

// Buys the next of a ware, in the page and in `firm`, and sees that it costs what its button says.
fn buy_as_marked(tab: BrowserTab, edit firm: Firm, ware: Ware, title: Str, pounds: Int) {
  doing = if ware is :surveyor | :clerk { "Hire" } else { "Buy" }
  price = "£{pounds.with_commas()}"
  expect figure(tab, "#ware-{ware.name} button") == "{doing} for {price}"
  tab.click("{doing} {title} for {price}")
  expect figure(tab, "#purse") == words.money(firm.purse - pounds * 960)
  expect firm.buy(ware)
}

const rod_prices = [
  ("half-mile rod", 250),
  ("quarter-mile rod", 350),
  ("furlong rod", 450),
  ("half-furlong rod", 550),
  ("bolt rod", 700),
  ("chain rod", 900),
  ("half-chain rod", 1000),
  ("perch rod", 1200),
  ("fathom rod", 1500),
  ("yard rod", 2200),
  ("foot rod", 3000),
]

const surveyor_prices = [
  ("Miss Anning", 90),
  ("Mr Okoro", 150),
  ("Dr Fry", 220),
  ("Mrs Lal", 300),
  ("Lt von Koch", 400),
  ("Widow Tallow", 500),
  ("Young Benoît", 700),
  ("Mr Peano", 400),
  ("Miss Julia", 500),
  ("Dr Cantor", 600),
  ("Old Mercator", 700),
]

const kit_prices = [
  ("Stout boots", 120, "120 steps a minute, up from 90."),
  ("Flasks of tea", 180, "180 steps a minute, up from 120."),
  ("Ropes and ladders", 280, "300 steps a minute, up from 180."),
  ("Pack mules", 400, "480 steps a minute, up from 300."),
  ("Jolly boats", 550, "720 steps a minute, up from 480."),
  ("Clockwork tallies", 700, "1,200 steps a minute, up from 720."),
  ("Trained goats", 1100, "2,100 steps a minute, up from 1,200."),
  ("Steam dividers", 1400, "3,600 steps a minute, up from 2,100."),
]

test "everything in the shop is described truly, and costs what its button says" {
  set_time_limit(180s)
  tab = open_game()
  var firm = Firm()
  for (title, pounds) in rod_prices {
    survey_all(edit firm)
    tab.store(:local, "game", json.encode(Game { firm, clock: test_start }))
    buy_as_marked(tab, edit firm, :rod, title, pounds)
  }

  // The last four surveyors are paid for by the foot rod's own work.
  complete(edit firm, :teeth, :foot)
  tab.store(:local, "game", json.encode(Game { firm, clock: test_start }))
  for i, (title, pounds) in surveyor_prices {
    expect figure(tab, "#ware-surveyor p") == "Leads a survey, or helps one go faster."
    buy_as_marked(tab, edit firm, :surveyor, title, pounds)
    expect figure(tab, "#idle") == "{i + 2} of {i + 2}"
  }

  for (title, pounds, promise) in kit_prices {
    expect figure(tab, "#ware-kit p") == promise
    buy_as_marked(tab, edit firm, :kit, title, pounds)
  }

  buy_as_marked(tab, edit firm, :clerk, "Chief clerk", 300)
  expect figure(tab, ".shop button") == ""
  expect figure(tab, "#ware-surveyor p") == "Every surveyor in the kingdom works for you."
  tab.click("Field book")
  expect figure(tab, "#book-total").ends_with("and spent £21,690.")
}

test "the ninth surveyor waits for the foot rod" {
  set_time_limit(120s)
  tab = open_game(saved: Game { firm: firm_with(:yard), clock: test_start })
  expect figure(tab, "#idle") == "8 of 8" and figure(tab, "#ware-surveyor strong") == "Mr Peano"
  expect figure(tab, "#ware-surveyor small") == "Needs the foot rod"
}
