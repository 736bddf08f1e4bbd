// Firms at various stages of a game, for the tests of the rules and of the page.
import ./firm { Firm }
import ./game { Game }
import ./island { Stretch }
import ./rods { Rod }

// A game in which nobody is sent anywhere unless the test says so.
pub fn off_duty(firm: Firm, clock: SafeInt) -> Game {
  Game { firm, clock, is_clerk_on_duty: false }
}

// The firm once it has sent one surveyor, who has just taken so many steps.
pub fn after_steps(take firm: Firm, stretch: Stretch, rod: Rod, steps: Int) -> Firm {
  expect firm.send(stretch, rod)
  expect firm.work(u32((steps * 60_000).ceil_div(firm.outfit.kit.pace))).is_empty()
  firm
}

// Makes one whole survey.
pub fn complete(edit firm: Firm, stretch: Stretch, rod: Rod) {
  if not firm.send(stretch, rod) { panic("nobody was sent") }
  while firm.work(3_600_000).is_empty() {}
}

// Surveys every stretch with the firm's shortest rod, one after another.
pub fn survey_all(edit firm: Firm) {
  for stretch in Stretch.all { complete(edit firm, stretch, firm.outfit.rod) }
}

// A firm that has just bought this rod, having used all the others and bought all else on sale,
// apart from the surveyors who need the foot rod.
pub fn firm_with(rod: Rod) -> Firm {
  var firm = Firm()
  while firm.outfit.rod != rod {
    survey_all(edit firm)
    if not firm.buy(:rod) { panic("the next rod is too dear") }
    may_hire = firm.outfit.rod != :foot
    while firm.buy(:clerk) or (may_hire and firm.buy(:surveyor)) or firm.buy(:kit) {}
  }

  firm
}

// It has five surveyors, who each take 120 steps a minute, and it hasn't used its rod.
pub const firm_of_five = firm_with(:half_furlong)

// Eight are idle. Three crags and cliffs are left for the fathom rod, and a fourth was recalled.
pub fn firm_with_four_left() -> Firm {
  var firm = firm_with(:fathom)
  for stretch in [Stretch.loch, :marbles, :strand, :saltings, :sands, :rattle] {
    complete(edit firm, stretch, :fathom)
  }

  if not firm.send(:stair, :fathom) { panic("nobody was sent") }
  firm.recall(:stair)
  firm
}

// A firm that has bought everything, with what the foot rod found on The Teeth.
pub fn firm_of_twelve() -> Firm {
  var firm = firm_with(:foot)
  complete(edit firm, :teeth, :foot)
  while firm.buy(:surveyor) {}
  firm
}

// A firm with a fathom rod and stout boots, which left Giant's Marbles alone after the furlong rod.
pub fn firm_back_at_marbles() -> Firm {
  var firm = Firm()
  while firm.outfit.rod != :fathom {
    rod = firm.outfit.rod
    for stretch in Stretch.all {
      if stretch == :marbles and rod.inches < Rod.furlong.inches { continue }
      complete(edit firm, stretch, rod)
    }

    if not firm.buy(:rod) { panic("the next rod is too dear") }
  }

  if not firm.buy(:kit) { panic("the boots are too dear") }
  firm
}

// It has drawn on 24 half miles of The Teeth, spent some of that, and recalled the survey.
pub fn firm_that_drew() -> Firm {
  var firm = Firm()
  for stretch in [Stretch.gannet, :wreckers] { complete(edit firm, stretch, :mile) }
  expect firm.buy(:rod) and firm.send(:teeth, :half_mile) and firm.work(16_000).is_empty()
  expect firm.draw(:teeth) and firm.drawn() == 24 * 31_680 - 414_370 and firm.buy(:surveyor)
  firm.recall(:teeth)
  firm
}
