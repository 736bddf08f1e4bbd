// The chief clerk, who finds work for idle surveyors. He knows only what's on the graphs.
import ./firm { Firm, moves_no_money }
import ./forecast { forecast }
import ./island { Stretch, stretch_count }
import ./ordering { filter_keeps_order }
import ./plot { Plot, is_begun, is_reinforced }
import ./rods { Rod }

// He spends nothing, pulls up nobody's pegs, takes nobody from a party, and hands out only the
// shortest rod.
pub spec fn only_finds_work(was: Firm, now: Firm) -> Bool {
  moves_no_money(was, now) and every i in 0..stretch_count {
    is_reinforced(was.plots[i], now.plots[i])
      or (was.plots[i].job is none and is_begun(was.plots[i], now.plots[i], was.outfit.rod))
  }
}

// Finds work for everyone who's idle: a new survey if there's one to begin, or else a party to
// join.
pub fn assign_idle(edit firm: Firm) {
  claim only_finds_work(old firm, firm)

  // He leaves nobody idle while there's a survey to begin or to help.
  claim firm.idle_surveyors().is_empty() or every stretch: Stretch {
    not is_open(firm, stretch) and firm.plot(stretch).party().is_empty()
  }

  // He makes nobody a helper while there's a survey to begin.
  claim if any stretch: Stretch { is_open(firm, stretch) } { has_no_new_helpers(old firm, firm) }

  begin_surveys(edit firm)
  add_helpers(edit firm)
}

spec fn is_open(firm: Firm, stretch: Stretch) -> Bool {
  firm.plot(stretch).job is none and not firm.plot(stretch).account.has_used(firm.outfit.rod)
}

spec fn has_no_new_helpers(was: Firm, now: Firm) -> Bool {
  every i in 0..stretch_count {
    now.plots[i].party().size <= max(1, was.plots[i].party().size)
  }
}

// Sends everyone who's idle to the best stretch that the shortest rod hasn't measured. A survey
// that was called off is left alone, since the player meant that, and its pegs may be worth hours.
fn begin_surveys(edit firm: Firm) {
  claim only_finds_work(old firm, firm) and has_no_new_helpers(old firm, firm)
  claim firm.idle_surveyors().is_empty() or every stretch: Stretch { not is_open(firm, stretch) }

  rod = firm.outfit.rod
  for sent in 0..firm.idle_surveyors().size {
    invariant only_finds_work(old firm, firm) and has_no_new_helpers(old firm, firm)
    invariant firm.idle_surveyors().size == (old firm).idle_surveyors().size - sent

    stretch = best_stretch(firm, rod) else return
    _ = firm.send(stretch, rod)
  }
}

fn best_stretch(firm: Firm, rod: Rod) -> Stretch? {
  proved require rod == firm.outfit.rod and not firm.idle_surveyors().is_empty()

  claim if result is some(best) {
    is_open(firm, best)
  } else {
    every stretch: Stretch { not is_open(firm, stretch) }
  }

  open = Stretch.all.filter(it => firm.plot(it).job is none and firm.obstacle(it, rod) is none)
  open.max_by(it => pay_per_hundred_steps(firm.plot(it), rod))
}

// A stretch with no graph yet comes first, so that it gets one.
fn pay_per_hundred_steps(plot: Plot, rod: Rod) -> Int {
  guess = forecast(plot.account, rod) else return Int.max_value()
  100 * guess.pay / (guess.steps + 1)
}

fn add_helpers(edit firm: Firm) {
  claim only_adds_helpers(old firm, firm)
  claim if (old firm).idle_surveyors().is_empty() { identical(firm, old firm) }
  claim firm.idle_surveyors().is_empty()
    or every stretch: Stretch { firm.plot(stretch).party().is_empty() }

  for sent in 0..firm.idle_surveyors().size {
    invariant only_adds_helpers(old firm, firm) and (sent > 0 or identical(firm, old firm))
    invariant firm.idle_surveyors().size == (old firm).idle_surveyors().size - sent

    stretch = smallest_party(firm) else return
    _ = firm.add_helper(stretch)
  }
}

spec fn only_adds_helpers(was: Firm, now: Firm) -> Bool {
  moves_no_money(was, now)
    and every i in 0..stretch_count { is_reinforced(was.plots[i], now.plots[i]) }
}

fn smallest_party(firm: Firm) -> Stretch? {
  // Of equal parties, it's the first in the list.
  claim if result is some(smallest) {
    size = firm.plot(smallest).party().size
    size > 0 and every other: Stretch {
      firm.plot(other).party().is_empty()
        or firm.plot(other).party().size > size
        or (firm.plot(other).party().size == size and Int(other) >= Int(smallest))
    }
  } else {
    every stretch: Stretch { firm.plot(stretch).party().is_empty() }
  }

  under_way = Stretch.all.filter(it => not firm.plot(it).party().is_empty())
  proof filter_keeps_order(Stretch.all, it => not firm.plot(it).party().is_empty(), it => Int(it))
  under_way.min_by(it => firm.plot(it).party().size)
}
