part of game

// Two spells of work come to the same effort as one that's as long as both.
proof fn work_keeps_pace(was: Game, then: Firm, now: Firm, earlier: Int, later: Int) {
  spec pace = was.firm.outfit.kit.pace
  spec has_clerk = was.firm.outfit.has_clerk and was.is_clerk_on_duty

  require kept_pace(was, then, earlier), later >= 0
  require every i in 0..stretch_count {
    is_worked_by_each(then.plots[i], now.plots[i], later * pace)
  }

  claim kept_pace(was, now, earlier + later)

  prove every i in 0..stretch_count {
    plot_kept_pace(was.firm.plots[i], now.plots[i], earlier * pace + later * pace, has_clerk)
  } by {
    effort_adds_up(
      was.firm.plots[i],
      then.plots[i],
      now.plots[i],
      earlier * pace,
      later * pace,
      has_clerk,
    )
  }
}

proof fn effort_adds_up(was: Plot, then: Plot, now: Plot, effort: Int, more: Int, has_clerk: Bool) {
  require plot_kept_pace(was, then, effort, has_clerk),
    is_worked_by_each(then, now, more),
    more >= 0

  claim plot_kept_pace(was, now, effort + more, has_clerk)
}

// The clerk only begins surveys where the last is over, and adds helpers to those under way.
proof fn clerk_keeps_pace(was: Game, then: Firm, now: Firm, milliseconds: Int) {
  spec effort = milliseconds * was.firm.outfit.kit.pace

  require was.firm.outfit.has_clerk, was.is_clerk_on_duty, milliseconds >= 0
  require kept_pace(was, then, milliseconds), clerk.only_finds_work(then, now)

  claim kept_pace(was, now, milliseconds)

  prove every i in 0..stretch_count {
    plot_kept_pace(was.firm.plots[i], now.plots[i], effort, true)
  }
}

proof fn work_takes_time(was: Firm, then: Firm, now: Firm, earlier: Int, later: Int) {
  spec effort = later * was.outfit.kit.pace

  require took_time(was, then, earlier), later >= 0, then.outfit == was.outfit
  require every i in 0..stretch_count { is_worked_by_each(then.plots[i], now.plots[i], effort) }

  claim took_time(was, now, earlier + later)

  nobody_counts_twice(then)
  prove every i in 0..stretch_count {
    now.plots[i].toil() <= then.plots[i].toil() + then.plots[i].party().size * effort
  }

  toil_adds_up(then.plots, now.plots, effort)
  prove then.plots.sum(plot => plot.party().size) * effort <= was.staff() * effort
  prove every i in 0..stretch_count { then.plots[i].party().size * effort <= was.staff() * effort }
}

proof fn toil_adds_up(was: [Plot], now: [Plot], effort: Int) {
  require was.size == now.size
  require every i, plot in was { now[i].toil() <= plot.toil() + plot.party().size * effort }

  claim now.sum(plot => plot.toil())
    <= was.sum(plot => plot.toil()) + was.sum(plot => plot.party().size) * effort

  if was.size > 0 { toil_adds_up(was[1..], now[1..], effort) }
}

// A survey that the clerk begins has no steps yet, and a helper brings none.
proof fn clerk_takes_no_time(was: Firm, then: Firm, now: Firm, milliseconds: Int) {
  require took_time(was, then, milliseconds), clerk.only_finds_work(then, now)

  claim took_time(was, now, milliseconds)

  prove every i in 0..stretch_count { now.plots[i].toil() == then.plots[i].toil() }

  toil_adds_up(then.plots, now.plots, 0)
}
