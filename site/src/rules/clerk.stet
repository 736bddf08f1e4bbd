// The chief clerk, who finds work for idle surveyors. He knows only what's on the graphs.
import ./firm { Firm }
import ./forecast { forecast }
import ./island { Stretch }
import ./plot { Plot }
import ./rods { Rod }

// Sends everyone who's idle to the best stretch that the shortest rod hasn't measured. A survey
// that was called off is left alone, since the player meant that, and its pegs may be worth hours.
pub fn assign_idle(edit firm: Firm) {
  rod = firm.outfit.rod
  for _ in 0..firm.idle_surveyors().size {
    stretch = best_stretch(firm, rod) else return
    _ = firm.send(stretch, rod)
  }
}

fn best_stretch(firm: Firm, rod: Rod) -> Stretch? {
  open = Stretch.all.filter(it => firm.plot(it).job is none and firm.obstacle(it, rod) is none)
  open.max_by(it => pay_per_hundred_steps(firm.plot(it), rod))
}

// A stretch with no graph yet comes first, so that it gets one.
fn pay_per_hundred_steps(plot: Plot, rod: Rod) -> Int {
  guess = forecast(plot.account, rod) else return Int.max_value()
  100 * guess.pay / (guess.steps + 1)
}
