part of game

// Two spells of work come to the same effort as one that's as long as both.
proof fn work_keeps_pace(was: Game, then: Firm, now: Firm, earlier: Int, later: Int) {
  spec pace = was.firm.outfit.kit.pace
  spec has_clerk = was.firm.outfit.has_clerk and was.is_clerk_on_duty

  require kept_pace(was, then, earlier), later >= 0
  require every i in 0..stretch_count { is_worked(then.plots[i], now.plots[i], later * pace) }

  claim kept_pace(was, now, earlier + later)

  prove every i in 0..stretch_count {
    plot_kept_pace(was.firm.plots[i], now.plots[i], earlier * pace + later * pace, has_clerk)
  } by {
    effort_adds_up(
      was.firm.plots[i],
      then.plots[i],
      now.plots[i],
      earlier * pace,
      later * pace,
      has_clerk,
    )
  }
}

proof fn effort_adds_up(was: Plot, then: Plot, now: Plot, effort: Int, more: Int, has_clerk: Bool) {
  require plot_kept_pace(was, then, effort, has_clerk), is_worked(then, now, more), more >= 0

  claim plot_kept_pace(was, now, effort + more, has_clerk)
}

// The clerk only touches stretches whose surveys are over.
proof fn clerk_keeps_pace(was: Game, then: Firm, now: Firm, milliseconds: Int) {
  require was.firm.outfit.has_clerk, was.is_clerk_on_duty
  require kept_pace(was, then, milliseconds), clerk.only_begins_surveys(then, now)

  claim kept_pace(was, now, milliseconds)
}

proof fn work_takes_time(was: Firm, then: Firm, now: Firm, earlier: Int, later: Int) {
  spec pace = was.outfit.kit.pace

  require took_time(was, then, earlier), later >= 0
  require every i in 0..stretch_count { is_worked(then.plots[i], now.plots[i], later * pace) }

  claim took_time(was, now, earlier + later)

  prove every i in 0..stretch_count { now.plots[i].toil() <= then.plots[i].toil() + later * pace }
}

// A survey that the clerk begins has no steps yet.
proof fn clerk_takes_no_time(was: Firm, then: Firm, now: Firm, milliseconds: Int) {
  require took_time(was, then, milliseconds), clerk.only_begins_surveys(then, now)

  claim took_time(was, now, milliseconds)
}
