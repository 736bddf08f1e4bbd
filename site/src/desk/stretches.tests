import test_tabs { css, wait }
import ../helpers { figure, open_firm, open_game, test_start }
import ../rules/firms { complete, firm_with, survey_all }
import ../rules/game { Game }

with test_tabs

// The figures were worked out separately, from each stretch's lengths by the perch and the yard.
test "the list and the panel give their times at the firm's own pace" {
  set_time_limit(180s)
  firm = firm_with(:foot)
  expect firm.outfit.kit.pace == 3600
  tab = open_firm(firm)
  expect tab.texts(css(".stretches small")) == [
    "About £2,760 in 3 hr 31 min",
    "About £745 in 74 min",
    "About £10 in 26 min",
    "About £491 in 37 min",
    "About £2,805 in 3 hr 35 min",
    "About 1 shilling in 7 min",
    "About £69 in 27 min",
    "About 1 shilling in 7 min",
    "About £759 in 75 min",
    "About £7 in 10 min",
  ]
  expect figure(tab, "#row-wreckers .record") == "103.89 mi"

  tab.click("Gannet Cliffs")
  expect figure(tab, "#advice") == "The graph suggests about £745 in 74 min."
  tab.click("Survey it")
  wait(1s)
  expect figure(tab, ".tally") == "60 steps × 1 ft = 0.01 mi so far"
  expect figure(tab, "#outlook") == "Expect about £745 in 74 min."
  tab.hide()
  wait(10m)
  tab.show()
  wait(2s)
  expect figure(tab, "#row-gannet small") == "Mr Pym, step 36,180"
  expect figure(tab, "#outlook") == "Expect about £745 in 64 min."
}

test "Send carries on a recalled survey with its own rod, though a shorter one has been bought" {
  var firm = firm_with(:half_mile)
  expect firm.send(:teeth, :half_mile)
  _ = firm.work(4000)
  firm.recall(:teeth)
  for stretch in [Stretch.gannet, :loch, :stair] { complete(edit firm, stretch, :half_mile) }
  expect firm.buy(:rod)
  job = firm.plot(:teeth).job else panic("the survey has ended")
  expect job.walk.steps > 0 and job.progress() < 0.4

  tab = open_game(saved: Game { firm, clock: test_start })
  tab.click("Send to The Teeth")
  expect figure(tab, "#under-way h3") == "Mr Pym, with the half-mile rod"
  expect figure(tab, "#row-teeth small") == "Mr Pym, step {job.walk.steps}"
  expect tab.attribute(css("progress"), "value")?.to_float() == job.progress()
}

test "each payment's badge is there for the three seconds after it, and at no other time" {
  set_time_limit(120s)
  var game = Game { firm: firm_with(:half_mile), clock: test_start }
  for stretch in [Stretch.sands, :strand, :gannet] { expect game.firm.send(stretch, :half_mile) }
  tab = open_game(saved: game)
  var paid_at = Map<Stretch, Int>()
  for now in 250..14_000 by 250 {
    for payment in game.run_until(test_start + now) { paid_at[payment.stretch] = now }
    expect tab.count(css(".windfall")) == paid_at.count((_, time) => now - time < 3000)
    wait(250ms)
  }

  expect paid_at.size == 3
}

test "with every rod used and all the kit bought, the list, the shop and the graphs say so" {
  set_time_limit(180s)
  var firm = firm_with(:foot)
  survey_all(edit firm)
  tab = open_game(saved: Game { firm, clock: test_start })
  tab.resize(1366, 657)
  expect tab.texts(css(".stretches small")) == List.filled(10, Text("Measured to the foot"))
  expect figure(tab, "#ware-rod p") == "Nobody makes a rod shorter than your foot."
  expect figure(tab, "#ware-kit p") == "Nothing on earth is quicker than steam."
  expect figure(tab, "figcaption") == "Ragged: halving the rod adds about 23%."
  tab.click("Picnic Sands")
  expect figure(tab, "figcaption") == "Worked out: halving the rod adds next to nothing."
}
