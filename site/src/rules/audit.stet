// Reading a saved game, which may have been damaged or edited. The claims on its types see that the
// money adds up, and this sees that its lengths and pegs are what the rods really find.
import json
import ./account { Account }
import ./almanac { milestone_steps }
import ./catalogue { Outfit }
import ./game { Game }
import ./island { Stretch }
import ./plot { Plot }
import ./rods { Rod }
import ./survey { Walk }

pub fn read_game(text: Str) -> Game? {
  game = try json.try_decode<Game>(text)
  if game.firm.plots.all(plot => is_sound(plot, game.firm.outfit)) { game } else { none }
}

fn is_sound(plot: Plot, outfit: Outfit) -> Bool {
  if plot.account != refiled(plot) or not could_be_drawn(plot, outfit) { return false }
  job = plot.job else return true
  steps_lead_to_peg(plot.stretch, job.walk)
}

// The account that the same rods would have made, in the same order.
fn refiled(plot: Plot) -> Account {
  var account = Account(almanac.report(plot.stretch, :league))
  for entry in plot.account.entries {
    _ = account.file(almanac.report(plot.stretch, entry.report.rod))
  }

  account.draw(plot.account.drawn)
  account
}

// What's drawn has to be the pay for whole steps that one of the firm's rods has room for. They may
// have been those of a survey that was given up, so the pegs in the ground can't settle it.
fn could_be_drawn(plot: Plot, outfit: Outfit) -> Bool {
  inches = plot.account.paid_length()
  plot.account.drawn == 0 or Rod.all.any(rod => {
    outfit.has_rod(rod)
      and inches % rod.inches == 0
      and inches <= almanac.report(plot.stretch, rod).inches()
  })
}

// Whether so many steps really end at the saved peg. Only those since the last milestone have to be
// taken again.
fn steps_lead_to_peg(stretch: Stretch, walk: Walk) -> Bool {
  shore = stretch.shore()
  steps = walk.steps - walk.steps % milestone_steps
  if steps == 0 {
    return walk.is_reached_from(shore, Walk(shore, walk.rod).peg, 0)
  }

  milestone = almanac.milestone(stretch, walk.rod, steps) else return false
  walk.is_reached_from(shore, milestone, steps)
}
