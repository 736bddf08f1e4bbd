part of firm

// Sending someone leaves one fewer idle, unless nobody was idle and they had to be borrowed.
proof fn one_fewer_idle(was: Firm, now: Firm, sent: Surveyor?) {
  require (sent is some(who) and was.is_idle(who)) or every who: Surveyor { not was.is_idle(who) }
  require every who: Surveyor { now.is_idle(who) == (was.is_idle(who) and who != sent) }

  claim now.idle_surveyors().size == max(0, was.idle_surveyors().size - 1)

  if sent is some(chosen) and was.is_idle(chosen) {
    idle_among(was, now, chosen, Surveyor.all)
    prove Surveyor.all.count(who => who == chosen) == 1
  }
}

proof fn idle_among(was: Firm, now: Firm, sent: Surveyor, people: [Surveyor]) {
  require was.is_idle(sent)
  require every who: Surveyor { now.is_idle(who) == (was.is_idle(who) and who != sent) }

  claim people.count(who => now.is_idle(who)) + people.count(who => who == sent)
    == people.count(who => was.is_idle(who))

  if people.size > 0 { idle_among(was, now, sent, people[1..]) }
}

// The parties together have no more members than have been hired.
pub proof fn nobody_counts_twice(firm: Firm) {
  claim firm.plots.sum(plot => plot.party().size) <= firm.staff()

  out_once(firm, stretch_count)
  pigeonhole_in_range(everyone_out(firm, stretch_count), who => Int(who), 0, firm.staff())
}

// The members of the first so many stretches' parties.
spec fn everyone_out(firm: Firm, stretches: Int) -> [Surveyor] {
  decreases stretches

  if stretches <= 0 or stretches > stretch_count { return [] }
  everyone_out(firm, stretches - 1) + firm.plots[stretches - 1].party()
}

proof fn out_once(firm: Firm, stretches: Int) {
  spec out = everyone_out(firm, stretches)

  require 0 <= stretches <= stretch_count
  decreases stretches

  claim out.size == firm.plots[..stretches].sum(plot => plot.party().size)
  claim out.all_distinct(who => Int(who))
  claim every who in out {
    firm.outfit.employs(who)
      and every i in stretches..stretch_count { not firm.plots[i].party().has(who) }
  }

  if stretches > 0 { out_once(firm, stretches - 1) }
}
