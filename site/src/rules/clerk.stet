// The chief clerk, who finds work for idle surveyors. He knows only what's on the graphs.
import ./firm { Firm }
import ./forecast { forecast }
import ./island { Stretch, stretch_count }
import ./plot { Plot, is_begun }
import ./rods { Rod }

// He spends nothing, pulls up nobody's pegs, and hands out only the shortest rod.
pub spec fn only_begins_surveys(was: Firm, now: Firm) -> Bool {
  now.outfit == was.outfit
    and now.purse == was.purse
    and now.spent == was.spent
    and every i in 0..stretch_count {
      identical(now.plots[i], was.plots[i])
        or (was.plots[i].job is none and is_begun(was.plots[i], now.plots[i], was.outfit.rod))
    }
}

// Finds work for everyone who's idle: a new survey if there's one to begin, or else a party to join.
pub fn assign_idle(edit firm: Firm) {
  begin_surveys(edit firm)
  add_helpers(edit firm)
}

// Sends everyone who's idle to the best stretch that the shortest rod hasn't measured. A survey
// that was called off is left alone, since the player meant that, and its pegs may be worth hours.
fn begin_surveys(edit firm: Firm) {
  claim only_begins_surveys(old firm, firm)

  // He leaves nobody idle while there's a stretch to send them to.
  claim every stretch: Stretch { not is_open(firm, stretch, firm.outfit.rod) }

  rod = firm.outfit.rod
  for sent in 0..firm.idle_surveyors().size {
    invariant only_begins_surveys(old firm, firm)
    invariant firm.idle_surveyors().size == (old firm).idle_surveyors().size - sent

    stretch = best_stretch(firm, rod) else return
    _ = firm.send(stretch, rod)
  }
}

spec fn is_open(firm: Firm, stretch: Stretch, rod: Rod) -> Bool {
  firm.plot(stretch).job is none and firm.obstacle(stretch, rod) is none
}

fn best_stretch(firm: Firm, rod: Rod) -> Stretch? {
  claim if result is some(best) {
    is_open(firm, best, rod)
  } else {
    every stretch: Stretch { not is_open(firm, stretch, rod) }
  }

  open = Stretch.all.filter(it => firm.plot(it).job is none and firm.obstacle(it, rod) is none)
  open.max_by(it => pay_per_hundred_steps(firm.plot(it), rod))
}

// A stretch with no graph yet comes first, so that it gets one.
fn pay_per_hundred_steps(plot: Plot, rod: Rod) -> Int {
  guess = forecast(plot.account, rod) else return Int.max_value()
  100 * guess.pay / (guess.steps + 1)
}

fn add_helpers(edit firm: Firm) {
  for _ in 0..firm.idle_surveyors().size {
    stretch = smallest_party(firm) else return
    _ = firm.add_helper(stretch)
  }
}

fn smallest_party(firm: Firm) -> Stretch? {
  under_way = Stretch.all.filter(it => not firm.plot(it).party().is_empty())
  under_way.min_by(it => firm.plot(it).party().size)
}
