import ./audit { read_game }
import ./firms { complete, firm_of_five, firm_of_twelve, firm_that_drew, survey_all }
import ./game { Game }
import ./moves { Move, play }
import ./survey { Report, measure }

test "a new firm has one surveyor, a mile rod and no money" {
  firm = Firm()
  expect firm.purse == 0 and firm.idle_surveyors() == [:pym] and firm.outfit.rod == :mile
  expect firm.coast() == 3_602_590
}

test "a survey takes its steps at the firm's pace, and then frees its surveyor" {
  var firm = Firm()
  expect firm.send(:teeth, :mile)

  // Nine steps and the gap, at 90 a minute, take six and two thirds seconds.
  expect firm.work(6666).is_empty() and firm.idle_surveyors().is_empty()
  expect firm.work(1).map(payment => (payment.stretch, payment.entry.pay)) == [(:teeth, 214_006)]
  expect firm.purse == 214_006 and firm.idle_surveyors() == [:pym]
}

test "an order that makes no sense is refused" {
  var firm = Firm()
  expect firm.obstacle(:teeth, :half_mile) == Obstacle.no_such_rod
  expect firm.obstacle(:teeth, :league) == Obstacle.already_measured
  expect firm.send(:teeth, :mile)
  expect firm.obstacle(:teeth, :mile) == Obstacle.being_surveyed
  expect firm.obstacle(:loch, :mile) == Obstacle.nobody_to_send
  _ = firm.work(60_000)
  expect firm.obstacle(:teeth, :mile) == Obstacle.already_measured
}

test "a thing is sold only for its price, and only with the rod that it needs" {
  var firm = Firm()
  expect not firm.buy(:surveyor)
  survey_all(edit firm)
  purse = firm.purse
  expect firm.buy(:surveyor) and firm.purse == purse - 90 * 960
  expect firm.idle_surveyors() == [:pym, :anning]
  expect not firm.buy(:surveyor)
  expect firm.buy(:rod) and firm.buy(:surveyor)
}

// Spending as much as possible before each rod is the worst case, since what a stretch has paid
// depends only on its record.
test "a firm that buys everything on sale can still afford each next rod" {
  set_time_limit(120s)
  var firm = Firm()
  loop {
    survey_all(edit firm)
    for ware in Ware.all {
      if ware == :rod { continue }
      while firm.outfit.offer(ware) is some(offer) and firm.outfit.has_rod(offer.needs) {
        expect firm.buy(ware)
      }
    }

    if firm.outfit.rod == :foot { break }
    expect firm.buy(:rod)
  }

  expect Ware.all.all(ware => firm.outfit.offer(ware) is none)
}

test "a party's pace changes with its size, and no part of a step is lost" {
  var firm = firm_of_five
  expect firm.outfit.kit.pace == 120 and firm.send(:teeth, :half_furlong)

  // One surveyor takes a step in 500 milliseconds. These come to 350, 3 × 170 and 2 × 69.
  _ = firm.work(350)
  expect firm.add_helper(:teeth) and firm.add_helper(:teeth) and firm.party_pace(:teeth) == 360
  _ = firm.work(170)
  firm.release_helper(:teeth)
  _ = firm.work(69)
  expect firm.plot(:teeth).steps_with(:half_furlong) == 1
  _ = firm.work(1)
  expect firm.plot(:teeth).steps_with(:half_furlong) == 2
}

test "only a survey under way can be helped, and its leader can't be released" {
  var firm = firm_of_five
  expect not firm.add_helper(:teeth) and firm.send(:teeth, :half_furlong)
  firm.release_helper(:teeth)
  expect firm.add_helper(:teeth) and firm.plot(:teeth).party() == [:pym, :anning]
  firm.recall(:teeth)
  expect not firm.add_helper(:teeth) and firm.idle_surveyors().size == 5
}

test "an order that's refused borrows nobody" {
  var firm = firm_of_five
  expect firm.send(:teeth, :half_furlong)
  while firm.add_helper(:teeth) {}
  before = copy firm
  expect firm.plot(:teeth).party().size == 5 and firm.lender(:loch) == Stretch.teeth
  expect not firm.send(:loch, :mile) and not firm.send(:loch, :foot)
  expect not firm.send(:teeth, :half_furlong) and not firm.add_helper(:loch)
  expect firm == before
}

test "all twelve walk Wreckers' Bight with the foot rod in 17 minutes and 32 seconds" {
  set_time_limit(120s)
  var firm = firm_of_twelve()
  expect firm.send(:wreckers, :foot)
  while firm.add_helper(:wreckers) {}
  expect firm.party_pace(:wreckers) == 12 * 3600 and firm.work(1_051_900).is_empty()
  [payment] = firm.work(100) else panic("it wasn't paid once")
  expect payment.entry.report == Report { rod: :foot, steps: 757_423, gap: 8 }
  expect firm.idle_surveyors().size == 12
}

test "drawing banks what the whole steps have earned, and the survey's end brings the rest" {
  var firm = Firm()
  expect not firm.draw(:teeth) and firm.send(:teeth, :mile)

  // Six miles are short of the old chart's 414,370 inches, however near the seventh is.
  expect firm.work(4666).is_empty() and not firm.draw(:teeth) and firm.purse == 0
  expect firm.work(1).is_empty()
  job = copy firm.plot(:teeth).job
  expect firm.draw(:teeth) and not firm.draw(:teeth) and firm.purse == 7 * 63_360 - 414_370
  expect firm.plot(:teeth).job == job and firm.coast() == 3_602_590
  expect firm.work(2000).map(it => (it.entry.pay, it.rest)) == [(214_006, 214_006 - 29_150)]
  expect firm.purse == 214_006 and firm.drawn() == 0 and not firm.draw(:teeth)
}

test "pulling up the pegs and walking the same shore again draws nothing more" {
  var firm = firm_that_drew()
  purse = firm.purse
  expect firm.send(:teeth, :mile) and firm.work(6000).is_empty() and not firm.draw(:teeth)
  firm.recall(:teeth)
  expect firm.send(:teeth, :half_mile) and firm.work(16_000).is_empty() and not firm.draw(:teeth)
  expect firm.purse == purse and firm.work(1000).map(it => it.rest) == [9470]
}

test "what was drawn on a survey that's given up comes out of the next pay, and the next" {
  var firm = firm_that_drew()
  purse = firm.purse
  expect firm.send(:teeth, :mile)
  expect firm.work(60_000).map(it => (it.entry.pay, it.rest)) == [(214_006, 0)]
  expect firm.purse == purse and firm.drawn() == 345_950 - 214_006
  expect firm.send(:teeth, :half_mile)
  expect firm.work(60_000).map(it => (it.entry.pay, it.rest)) == [(141_414, 9470)]
  expect firm.purse == purse + 9470 and firm.drawn() == 0
}

test "whatever is ordered, each report is the stretch's true measure" (moves: List<Move>) {
  var game = Game { firm: Firm() }
  for move in moves { play(edit game, move) }
  for plot in game.firm.plots {
    for entry in plot.account.entries {
      expect entry.report == measure(plot.stretch.shore(), entry.report.rod)
    }
  }
}

test "a saved firm can't own what it hasn't paid for, or use a rod on a stretch twice" {
  var firm = Firm()
  expect firm.send(:teeth, :mile) and firm.work(7000).size == 1 and firm.send(:loch, :mile)
  saved = json.encode(firm)
  expect json.try_decode<Firm>(saved) == firm
  (honest, forged) = each(
    (`"outfit":{"rod":"mile"`, `"outfit":{"rod":"foot"`),
    (`"kit":"shoes"`, `"kit":"boots"`),
    (`"has_clerk":false`, `"has_clerk":true`),
    (`"walk":{"rod":"mile"`, `"walk":{"rod":"league"`),
    (`"pay":214006}`, `"pay":214006},{"report":{"rod":"mile","steps":0,"gap":0},"pay":0}`),
    (`"pay":214006}`, `"pay":214006},{"report":{"rod":"foot","steps":0,"gap":0},"pay":0}`),
  )

  expect saved.contains(honest) and json.try_decode<Firm>(saved.replace(honest, forged)) is none
}

// It owns three rods, and hasn't been to The Teeth.
fn firm_of_three_rods() -> Firm {
  var firm = Firm()
  for rod in [Rod.mile, :half_mile] {
    for stretch in Stretch.all[1..] { complete(edit firm, stretch, rod) }
    if not firm.buy(:rod) { panic("the next rod is too dear") }
  }

  firm
}

const three_rods = firm_of_three_rods()

type OwnedRod = Rod where it is :mile | :half_mile | :quarter_mile

// Each spell of work ends in a recall, so the next may carry on or pull up the pegs.
test "however rods are swapped, a firm is paid once for the longest that it has walked" (
  spells: List<(OwnedRod, u8, Bool)>,
) {
  var hasty = three_rods, patient = three_rods, paid_for = 414_370
  for (rod, time, is_drawing) in spells {
    expect hasty.send(:teeth, rod) == patient.send(:teeth, rod)
    reports = hasty.work(u32(time) * 150).map(payment => payment.entry)
    expect patient.work(u32(time) * 150).map(payment => payment.entry) == reports
    for entry in reports { paid_for = max(paid_for, entry.report.inches()) }
    if is_drawing {
      walked = if patient.plot(:teeth).job is some(job) {
        Int(job.walk.steps) * job.walk.rod.inches
      } else {
        0
      }

      expect hasty.draw(:teeth) == (walked - paid_for >= 4)
      if walked - paid_for >= 4 { paid_for = walked }
    }

    expect hasty.purse == three_rods.purse + paid_for - 414_370
    expect hasty.plot(:teeth).job == patient.plot(:teeth).job and hasty.coast() == patient.coast()
    expect read_game(json.encode(Game { firm: hasty })) is not none
    hasty.recall(:teeth)
    patient.recall(:teeth)
  }

  // Once the shortest rod has been along, drawing has made no difference at all.
  if not hasty.plot(:teeth).account.has_used(:quarter_mile) {
    complete(edit hasty, :teeth, :quarter_mile)
    complete(edit patient, :teeth, :quarter_mile)
  }

  expect hasty == patient
}
