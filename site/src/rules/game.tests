import ./firms { complete, firm_with, firm_with_four_left, off_duty }
import ./island { Stretch }

const with_clerk = firm_with(:furlong)

fn manned(game: Game) -> List<Stretch> {
  Stretch.all.filter(stretch => not game.firm.plot(stretch).party().is_empty())
}

test "how the time is cut up makes no difference" (pauses: List<u16>, most_steps: u8) {
  var watched = Game { firm: with_clerk }, away = Game { firm: with_clerk }, now = 0
  for pause in pauses {
    now += Int(pause) / 4
    while watched.clock < now { _ = watched.run_until(now, most_steps: Int(most_steps) + 1) }
  }

  _ = away.run_until(now)
  expect watched == away
}

test "the clerk sends everyone to the steepest graphs, and on until the rod is used up" {
  var game = Game { firm: with_clerk }
  _ = game.run_until(1000)

  // Since the mile rod these have grown by 56, 44, 38 and 40 percent, and Gannet Cliffs by 37.
  expect manned(game) == [:teeth, :loch, :wreckers, :stair]
  expect game.run_until(10 * 365 * 86_400_000).size == 10
  expect game.firm.plots.all(plot => plot.account.has_used(:furlong))
}

test "the clerk leaves a recalled survey alone" {
  var game = Game { firm: with_clerk }
  _ = game.run_until(5000)
  game.firm.recall(:teeth)
  job = copy game.firm.plot(:teeth).job
  expect game.run_until(3_600_000).size == 9 and game.firm.plot(:teeth).job == job
}

test "nobody is sent without a clerk on duty" {
  var stood_down = off_duty(with_clerk, 0), unhired = Game { firm: Firm() }
  expect stood_down.run_until(3_600_000).is_empty() and unhired.run_until(3_600_000).is_empty()
}

test "work goes on after the clock is set back" {
  var game = Game { firm: Firm(), clock: 1_000_000 }
  expect game.firm.send(:teeth, :mile)
  expect game.run_until(5000).is_empty() and game.run_until(11_000).is_empty()
  expect game.run_until(12_000).size == 1
}

test "the clerk sends someone to a stretch with no graph before the steepest" {
  var firm = Firm()
  while firm.outfit.rod != :furlong {
    for stretch in Stretch.all {
      if stretch != :sands { complete(edit firm, stretch, firm.outfit.rod) }
    }

    expect firm.buy(:rod)
  }

  expect firm.buy(:clerk)
  var game = Game { firm }
  _ = game.run_until(1000)
  expect manned(game) == [:sands]
}

fn party_sizes(game: Game) -> List<Int> {
  [Stretch.teeth, :gannet, :wreckers, :stair].map(it => game.firm.plot(it).party().size)
}

test "with nothing left to begin, the clerk adds idle hands to the smallest parties" {
  set_time_limit(120s)
  var game = Game { firm: firm_with_four_left() }, away = copy game
  _ = game.run_until(999)
  expect party_sizes(game) == [0, 0, 0, 0]
  _ = game.run_until(1000)
  expect party_sizes(game) == [3, 3, 2, 0]

  // Gannet Cliffs have 29,238 steps and a gap, which take three people 812.2 seconds.
  expect game.run_until(813_999).size == 1 and party_sizes(game) == [3, 0, 2, 0]
  _ = game.run_until(814_000)
  expect party_sizes(game) == [4, 0, 4, 0]
  _ = away.run_until(814_000)
  expect away == game
}

test "the clerk helps a survey with an older rod, and borrows nobody to begin one" {
  var firm = firm_with(:half_furlong)
  while firm.outfit.rod != :chain {
    for stretch in Stretch.all {
      if stretch != :teeth { complete(edit firm, stretch, firm.outfit.rod) }
    }

    expect firm.buy(:rod)
  }

  is_rest_done = each(false, true)
  if is_rest_done {
    for stretch in Stretch.all[1..] { complete(edit firm, stretch, :chain) }
  }

  expect firm.send(:teeth, :bolt)
  if not is_rest_done {
    while firm.add_helper(:teeth) {}
  }

  var game = Game { firm }
  _ = game.run_until(3000)
  expect manned(game) == [:teeth]
  expect game.firm.plot(:teeth).party() == [:pym, :anning, :okoro, :fry, :lal]
}
