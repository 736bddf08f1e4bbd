// A firm, and the time up to which it has worked. What happens depends only on the orders and when
// they were given, so an hour away from the page comes to the same as an hour of watching it.
import json { Json }
import ./clerk
import ./firm { Firm, Payment, buys_nothing, entries_for, nobody_counts_twice }
import ./island { stretch_count }
import ./plot { Plot, is_worked_by_each }

part proofs/game

pub data Game {
  firm: Firm,
  clock: SafeInt = 0,  // In milliseconds since 1970.
  is_clerk_on_duty: Bool = true,
}

pub Game is Json { is_saved = true }

// The clerk looks up from his desk at each whole second.
const clerk_interval = 1000

// The payments are all that has been reported, and all that the purse has gained. Nothing is
// bought.
spec fn is_paid(was: Firm, now: Firm, payments: [Payment]) -> Bool {
  now.purse - was.purse == payments.sum(payment => payment.rest)
    and buys_nothing(was, now)
    and every i in 0..stretch_count {
      now.plots[i].account.entries == was.plots[i].account.entries + entries_for(payments, i)
    }
}

// What had been drawn has only been set against the growth of the records.
spec fn draws_nothing(was: Firm, now: Firm) -> Bool {
  every i in 0..stretch_count {
    now.plots[i].account.paid_length()
      == max(was.plots[i].account.paid_length(), now.plots[i].account.record)
  }
}

// With no clerk on duty, each member of each party has had just so long at the firm's pace, and no
// other survey has been begun. With one, a survey that's still unfinished has had all that time
// from those who were there at first, and no more than all of it from those who've joined since.
// Either way, a recalled survey has stood still.
spec fn kept_pace(was: Game, now: Firm, milliseconds: Int) -> Bool {
  has_clerk = was.firm.outfit.has_clerk and was.is_clerk_on_duty
  effort = milliseconds * was.firm.outfit.kit.pace
  every i in 0..stretch_count {
    plot_kept_pace(was.firm.plots[i], now.plots[i], effort, has_clerk)
  }
}

spec fn plot_kept_pace(was: Plot, now: Plot, effort: Int, has_clerk: Bool) -> Bool {
  opaque

  if not has_clerk { return is_worked_by_each(was, now, effort) }
  before = was.job else return true
  if before.party.is_empty() { return identical(now, was) }
  if now.account.has_used(before.walk.rod) { return true }
  after = now.job else return false
  after.walk.rod == before.walk.rod
    and identical(now.account, was.account)
    and after.party.starts_with(before.party)
    and before.party.size * effort <= after.toil() - before.toil() <= after.party.size * effort
}

// Neither any stretch nor all of them together have had more work than the staff had time for, even
// in surveys that have ended or that the clerk began.
spec fn took_time(was: Firm, now: Firm, milliseconds: Int) -> Bool {
  most = was.staff() * (milliseconds * was.outfit.kit.pace)
  now.plots.sum(plot => plot.toil()) <= was.plots.sum(plot => plot.toil()) + most
    and every i in 0..stretch_count { now.plots[i].toil() <= was.plots[i].toil() + most }
}

// Works toward `now`. To keep the page lively it stops short after about `most_steps` steps.
pub fn Game.run_until(edit self, now: SafeInt, most_steps: Int = Int.max_value()) -> List<Payment> {
  spec start = min(old @clock, now)
  spec top_pace = old @firm.staff() * old @firm.outfit.kit.pace
  claim is_paid(old @firm, @firm, result)
  claim draws_nothing(old @firm, @firm)
  claim kept_pace(old self, @firm, @clock - start)
  claim took_time(old @firm, @firm, @clock - start)
  claim @is_clerk_on_duty == old @is_clerk_on_duty

  // It never works ahead of time. It stops short only after some progress, and when there has been
  // time for `most_steps` steps.
  claim start <= @clock <= now
  claim if @clock < now and most_steps > 0 { @clock > start }
  claim if @clock < now { (@clock - start) * top_pace >= most_steps * 60_000 }
  claim terminates

  var payments = List<Payment>(), steps = 0

  // If the device's clock is set back, work carries on from the new time.
  @clock = min(@clock, now)
  while @clock < now and steps < most_steps {
    invariant is_paid(old @firm, @firm, payments) and kept_pace(old self, @firm, @clock - start)
    invariant took_time(old @firm, @firm, @clock - start) and draws_nothing(old @firm, @firm)
    invariant start <= @clock <= now and steps * 60_000 <= (@clock - start) * top_pace

    next_look = @clock.round_down(clerk_interval) + clerk_interval
    milliseconds = min(now, next_look) - @clock
    prove @firm.steps_a_minute() * milliseconds <= top_pace * milliseconds
    steps += @firm.steps_a_minute() * milliseconds / 60_000
    spec before_work = @firm
    payments.append(@firm.work(u32(milliseconds)))
    proof work_keeps_pace(old self, before_work, @firm, @clock - start, milliseconds)
    proof work_takes_time(old @firm, before_work, @firm, @clock - start, milliseconds)
    @clock += milliseconds
    if @clock < next_look { break }

    spec before_clerk = @firm
    if @firm.outfit.has_clerk and @is_clerk_on_duty {
      clerk.assign_idle(edit @firm)
      proof clerk_takes_no_time(old @firm, before_clerk, @firm, @clock - start)
      proof clerk_keeps_pace(old self, before_clerk, @firm, @clock - start)
    }

    if @firm.steps_a_minute() == 0 {
      proof work_keeps_pace(old self, @firm, @firm, @clock - start, now - @clock)
      proof work_takes_time(old @firm, @firm, @firm, @clock - start, now - @clock)
      @clock = now
    }
  }

  payments
}
