// The surveying firm: its stretches, its people and its money.
import json { Json }
import ./account { Entry }
import ./catalogue { Outfit, Surveyor, Ware }
import ./island { Stretch, stretch_count }
import ./money { is_a_penny_or_more, pound }
import ./ordering { filter_keeps_order, is_rising }
import ./plot { Plot, is_begun, is_drawn_on, is_regrouped, is_released, is_worked_by_each }
import ./rods { Rod }

part proofs/firm

pub type Firm {
  pub readonly plots: List<Plot>,
  pub readonly outfit: Outfit = Outfit {},
  pub readonly purse: Int = 0,
  pub readonly spent: Int = 0,
}
  claim @plots.size == stretch_count
  claim every i, plot in @plots { Int(plot.stretch) == i }
  // Every farthing came from an inch of new coast, and the firm is never in debt.
  claim @purse + @spent == @plots.sum(plot => plot.account.earned())
  claim @purse >= 0 and @spent >= 0
  // All that it owns was on sale to it, and was paid for at the listed price.
  claim @outfit.could_be_bought() and @spent == @outfit.pounds() * pound
  // Whoever is out on the shore has been hired, and isn't twice in one party or in two at once.
  claim every plot in @plots {
    every who in plot.party() { @outfit.employs(who) }
  }
  // allow(slow-guard): a party is no larger than the staff.
  claim every plot in @plots {
    every i, one in plot.party() {
      every j, other in plot.party() { i == j or one != other }
    }
  }
  // allow(slow-guard): there are only ten plots.
  claim every i, one in @plots {
    every j, other in @plots {
      i == j or every who in one.party() { not other.party().has(who) }
    }
  }
  // Every survey that's under way is with a rod that the firm owns.
  claim every plot in @plots {
    if plot.job is some(job) { @outfit.has_rod(job.walk.rod) }
  }
  // So was every one that has been reported.
  claim every plot in @plots {
    every entry in plot.account.entries { @outfit.has_rod(entry.report.rod) }
  }
  // Nothing takes away a record, or anything that has been bought.
  claim every method {
    @outfit.includes(old @outfit)
      and every i in 0..stretch_count { @plots[i].account.record >= (old @plots)[i].account.record }
  }
  // Nor is it ever forgotten that a length has been paid for.
  claim every method {
    every i in 0..stretch_count {
      @plots[i].account.paid_length() >= (old @plots)[i].account.paid_length()
    }
  }
  // Nothing falsifies a length or a peg.
  claim every method {
    if (old self).is_true() { @is_true() }
  }

pub Firm is Json

pub spec fn Firm.is_true(self) -> Bool {
  every plot in @plots { plot.is_true() }
}

pub fn Firm.new() -> Firm {
  claim result.is_true()

  Firm { plots: Stretch.all.map(stretch => Plot(stretch)) }
}

pub fn Firm.plot(self, stretch: Stretch) -> read Plot {
  claim result.stretch == stretch

  @plots[Int(stretch)]
}

// The length of the whole coast, in inches, by each stretch's record.
pub fn Firm.coast(self) -> Int { @plots.sum(plot => plot.account.record) }

// What's been drawn for coast that no report has claimed yet.
pub fn Firm.drawn(self) -> Int { @plots.sum(plot => plot.account.drawn) }

// All that the firm has been paid, including what's been drawn ahead.
pub fn Firm.earned(self) -> Int {
  claim result == @purse + @spent

  @plots.sum(plot => plot.account.earned())
}

// The contract ends when the foot rod has been all the way round.
pub fn Firm.is_contract_finished(self) -> Bool {
  claim result == every stretch: Stretch { @plot(stretch).account.has_used(:foot) }

  @plots.all(plot => plot.account.has_used(:foot))
}

// How many surveyors have been hired.
pub spec fn Firm.staff(self) -> Int { Int(@outfit.surveyor) + 1 }

pub spec fn Firm.is_idle(self, who: Surveyor) -> Bool {
  Int(who) <= Int(@outfit.surveyor) and every plot in @plots { not plot.party().has(who) }
}

pub fn Firm.idle_surveyors(self) -> List<Surveyor> {
  claim every who: Surveyor { result.has(who) == @is_idle(who) }
  claim result.size == Surveyor.all.count(who => @is_idle(who))
  claim is_rising(result, who => Int(who))
  claim result.is_empty() or @is_idle(result[0])

  proof count_same(Surveyor.all, who => @is_unassigned(who), who => @is_idle(who))
  proof filter_keeps_order(Surveyor.all, who => @is_unassigned(who), who => Int(who))
  Surveyor.all.filter(who => @is_unassigned(who))
}

fn Firm.is_unassigned(self, who: Surveyor) -> Bool {
  claim result == @is_idle(who)

  @outfit.employs(who) and @plots.all(plot => not plot.party().has(who))
}

// How many steps a minute the party on a stretch takes.
pub fn Firm.party_pace(self, stretch: Stretch) -> Int {
  @plot(stretch).party().size * @outfit.kit.pace
}

// How fast everyone who's out is working, all together.
pub fn Firm.steps_a_minute(self) -> Int {
  claim 0 <= result <= @staff() * @outfit.kit.pace by { nobody_counts_twice(self) }
  claim (result == 0) == every plot in @plots { plot.party().is_empty() }

  @plots.sum(plot => plot.party().size) * @outfit.kit.pace
}

// Someone is idle, or is helping on another stretch.
spec fn Firm.has_someone_for(self, stretch: Stretch) -> Bool {
  (any who: Surveyor { @is_idle(who) })
    or any other: Stretch { other != stretch and @plot(other).party().size > 1 }
}

// The stretch that an order for this one would borrow a helper from, if it has to and can.
pub fn Firm.lender(self, stretch: Stretch) -> Stretch? {
  claim (result is not none)
    == (@has_someone_for(stretch) and every who: Surveyor { not @is_idle(who) })

  // It has the largest party elsewhere, and is the first in the list of any that are as large.
  claim if result is some(lender) {
    size = @plot(lender).party().size
    lender != stretch and size > 1 and every other: Stretch {
      other == stretch
        or @plot(other).party().size < size
        or (@plot(other).party().size == size and Int(other) >= Int(lender))
    }
  }

  if not @idle_surveyors().is_empty() { return none }
  others = Stretch.all.filter(other => other != stretch and @plot(other).has_helper())
  proof filter_keeps_order(
    Stretch.all,
    other => other != stretch and @plot(other).has_helper(),
    other => Int(other),
  )
  others.max_by(other => @plot(other).party().size)
}

// Who would go, if an order for this stretch began, carried on or helped a survey.
pub fn Firm.next_to_go(self, stretch: Stretch) -> Surveyor? {
  claim (result is not none) == @has_someone_for(stretch)

  // It's the helper who joined the lender last, or else the idle surveyor who was hired first.
  claim if result is some(who) {
    if @lender(stretch) is some(lender) {
      @plot(lender).party().last() == who
    } else {
      @is_idle(who) and every other: Surveyor { Int(other) >= Int(who) or not @is_idle(other) }
    }
  }

  if @lender(stretch) is some(lender) { return @plot(lender).party().last() }
  @idle_surveyors().first()
}

// Sees that whoever is next to go is idle.
fn Firm.borrow_for(edit self, stretch: Stretch) {
  claim only_borrows_for(old self, self, stretch)
  claim identical(@plots[Int(stretch)], (old @plots)[Int(stretch)])
  claim every who: Surveyor {
    @is_idle(who) == (old @is_idle(who) or old @next_to_go(stretch) == who)
  }

  if @lender(stretch) is some(lender) { @release_helper(lender) }
}

pub type Obstacle = being_surveyed | no_such_rod | already_measured | nobody_to_send

// What stops this survey from being ordered, if anything does.
pub fn Firm.obstacle(self, stretch: Stretch, rod: Rod) -> Obstacle? {
  // No order that makes sense is refused.
  claim (result is none)
    == (@plots[Int(stretch)].party().is_empty()
      and rod.inches >= @outfit.rod.inches
      and not @plots[Int(stretch)].account.has_used(rod)
      and @has_someone_for(stretch))

  plot = @plot(stretch)
  if not plot.party().is_empty() { return :being_surveyed }
  if not @outfit.has_rod(rod) { return :no_such_rod }
  if plot.account.has_used(rod) { return :already_measured }
  if @next_to_go(stretch) is none { return :nobody_to_send }
  none
}

pub spec fn buys_nothing(was: Firm, now: Firm) -> Bool {
  now.outfit == was.outfit and now.spent == was.spent
}

pub spec fn moves_no_money(was: Firm, now: Firm) -> Bool {
  buys_nothing(was, now) and now.purse == was.purse
}

spec fn keeps_plots_except(was: Firm, now: Firm, changed: [Stretch]) -> Bool {
  every i in 0..stretch_count {
    changed.any(stretch => Int(stretch) == i) or identical(now.plots[i], was.plots[i])
  }
}

// Nothing has changed but the work on this stretch.
spec fn differs_only_at(was: Firm, now: Firm, stretch: Stretch) -> Bool {
  moves_no_money(was, now) and keeps_plots_except(was, now, [stretch])
}

// Away from this stretch, nothing has changed but that the lender, if there is one, has lost a
// helper.
spec fn only_borrows_for(was: Firm, now: Firm, stretch: Stretch) -> Bool {
  lender = was.lender(stretch) else return differs_only_at(was, now, stretch)
  moves_no_money(was, now)
    and keeps_plots_except(was, now, [stretch, lender])
    and is_released(was.plot(lender), now.plot(lender))
}

// Whoever was next to go has joined the end of this stretch's party, and nobody else has moved.
spec fn has_brought_one(was: Firm, now: Firm, stretch: Stretch) -> Bool {
  who = was.next_to_go(stretch) else return false
  now.plot(stretch).party() == was.plot(stretch).party() + [who]
    and only_borrows_for(was, now, stretch)
    and every other: Surveyor { now.is_idle(other) == (was.is_idle(other) and other != who) }
}

// No survey that was under way has stopped, or has a different leader.
spec fn keeps_leaders(was: Firm, now: Firm) -> Bool {
  every i in 0..stretch_count {
    if was.plots[i].party().first() is some(leader) { now.plots[i].party().first() == leader }
  }
}

// Sends out a leader, unless there's an obstacle.
pub fn Firm.send(edit self, stretch: Stretch, rod: Rod) -> Bool {
  claim result == (old @obstacle(stretch, rod) is none)
  claim if not result { identical(self, old self) }
  claim if result {
    is_begun((old @plots)[Int(stretch)], @plots[Int(stretch)], rod)
      and has_brought_one(old self, self, stretch)
  }

  claim keeps_leaders(old self, self)
  claim if result {
    @idle_surveyors().size == max(0, old @idle_surveyors().size - 1)
  } by {
    one_fewer_idle(old self, self, old @next_to_go(stretch))
  }

  if @obstacle(stretch, rod) is not none { return false }
  leader = @next_to_go(stretch) else return false
  @borrow_for(stretch)
  @plots[Int(stretch)].begin(rod, leader)
  true
}

pub fn Firm.can_help(self, stretch: Stretch) -> Bool {
  claim result == (@plot(stretch).party().size > 0 and @has_someone_for(stretch))

  not @plot(stretch).party().is_empty() and @next_to_go(stretch) is not none
}

// Brings someone to a survey that's under way.
pub fn Firm.add_helper(edit self, stretch: Stretch) -> Bool {
  claim result == old @can_help(stretch)
  claim if not result { identical(self, old self) }
  claim if result {
    is_regrouped((old @plots)[Int(stretch)], @plots[Int(stretch)], @plot(stretch).party())
      and has_brought_one(old self, self, stretch)
  }

  claim keeps_leaders(old self, self)
  claim if result {
    @idle_surveyors().size == max(0, old @idle_surveyors().size - 1)
  } by {
    one_fewer_idle(old self, self, old @next_to_go(stretch))
  }

  if not @can_help(stretch) { return false }
  helper = @next_to_go(stretch) else return false
  @borrow_for(stretch)
  @plots[Int(stretch)].join(helper)
  true
}

// Makes the helper who joined last idle. A leader who's alone stays.
pub fn Firm.release_helper(edit self, stretch: Stretch) {
  spec was = (old @plots)[Int(stretch)]
  claim if was.party().size > 1 {
    is_released(was, @plots[Int(stretch)])
  } else {
    identical(self, old self)
  }

  claim differs_only_at(old self, self, stretch) and keeps_leaders(old self, self)

  if @plot(stretch).has_helper() { @plots[Int(stretch)].release() }
}

pub fn Firm.recall(edit self, stretch: Stretch) {
  claim is_regrouped((old @plots)[Int(stretch)], @plots[Int(stretch)], [])
  claim differs_only_at(old self, self, stretch)

  @plots[Int(stretch)].recall()
}

// Banks what a survey's whole steps have earned so far, without waiting for its end.
pub fn Firm.draw(edit self, stretch: Stretch) -> Bool {
  spec was = (old @plots)[Int(stretch)]
  claim result == is_a_penny_or_more(was.owed())
  claim if not result { identical(self, old self) }
  claim if result {
    @purse == old @purse + was.owed() and is_drawn_on(was, @plots[Int(stretch)], was.owed())
  }

  claim buys_nothing(old self, self) and keeps_plots_except(old self, self, [stretch])

  sum = @plots[Int(stretch)].draw() else return false
  @purse += sum
  true
}

pub fn Firm.can_buy(self, ware: Ware) -> Bool {
  offer = @outfit.offer(ware) else return false
  @outfit.has_rod(offer.needs) and offer.pounds * pound <= @purse
}

pub fn Firm.buy(edit self, ware: Ware) -> Bool {
  claim result == old @can_buy(ware)
  claim result
    == (old @outfit.offer(ware) is some(offer)
      and (old @outfit).has_rod(offer.needs)
      and offer.pounds * pound <= old @purse)
  claim identical(@plots, old @plots)
  claim if result {
    old @outfit.improved(ware) == @outfit
      and old @outfit.offer(ware) is some(offer)
      and @purse == old @purse - offer.pounds * pound
  } else {
    identical(self, old self)
  }

  if not @can_buy(ware) { return false }
  offer = @outfit.offer(ware) else return false
  @outfit = @outfit.improved(ware) else return false
  @purse -= offer.pounds * pound
  @spent += offer.pounds * pound
  true
}

// `rest` is what the purse gets of a finished survey's pay, after what had been drawn.
pub data Payment { stretch: Stretch, entry: Entry, rest: Size }

pub spec fn entries_for(payments: [Payment], stretch: Int) -> [Entry] {
  payments.filter(payment => Int(payment.stretch) == stretch).map(payment => payment.entry)
}

// The payment is the report's pay, less what this firm had drawn toward it.
spec fn is_the_rest(firm: Firm, payment: Payment) -> Bool {
  payment.rest == max(0, payment.entry.pay - firm.plots[Int(payment.stretch)].account.drawn)
}

// Has everyone work for a while, and banks the pay for the surveys that they finish.
pub fn Firm.work(edit self, milliseconds: u32) -> List<Payment> {
  // The payments are just what the purse has gained. With what had been drawn toward them, that's
  // just what the coast has.
  claim result.sum(payment => payment.rest) == @purse - old @purse
  claim @purse - old @purse == @coast() - old @coast() + @drawn() - old @drawn()
  claim buys_nothing(old self, self)
  claim every payment in result { is_the_rest(old self, payment) }

  // Each new report has its payment, under the name of its own stretch.
  claim every i in 0..stretch_count {
    @plots[i].account.entries == (old @plots)[i].account.entries + entries_for(result, i)
  }

  // Everyone who's out works for all of that time, at the firm's pace.
  claim every i in 0..stretch_count {
    is_worked_by_each((old @plots)[i], @plots[i], milliseconds * @outfit.kit.pace)
  }

  var payments = List<Payment>()
  for at, stretch in Stretch.all {
    invariant payments.sum(payment => payment.rest) == @purse - old @purse
    invariant @purse - old @purse == @coast() - old @coast() + @drawn() - old @drawn()
    invariant every payment in payments { is_the_rest(old self, payment) }
    invariant buys_nothing(old self, self)
    invariant every i in 0..stretch_count {
      @plots[i].account.entries == (old @plots)[i].account.entries + entries_for(payments, i)
    }

    invariant every i in 0..at {
      is_worked_by_each((old @plots)[i], @plots[i], milliseconds * @outfit.kit.pace)
    }

    invariant every i in at..stretch_count { identical(@plots[i], (old @plots)[i]) }

    if @work_on(stretch, milliseconds) is some(payment) { payments.push(payment) }
  }

  payments
}

fn Firm.work_on(edit self, stretch: Stretch, milliseconds: u32) -> Payment? {
  // The purse grows by just what the coast does, less what had been drawn toward that.
  claim @purse - old @purse == @coast() - old @coast() + @drawn() - old @drawn()
  claim @purse - old @purse == (result?.rest else 0)
  claim if result is some(payment) {
    payment.stretch == stretch and is_the_rest(old self, payment)
  }

  claim buys_nothing(old self, self) and keeps_plots_except(old self, self, [stretch])
  claim is_worked_by_each(
    (old @plots)[Int(stretch)],
    @plots[Int(stretch)],
    milliseconds * @outfit.kit.pace,
  )
  claim @plots[Int(stretch)].account.entries
    == (old @plots)[Int(stretch)].account.entries
      + (if result is some(payment) { [payment.entry] } else { [] })

  effort = Int(milliseconds) * @party_pace(stretch)
  edit plot = @plots[Int(stretch)]
  earned_before = plot.account.earned()
  entry = try plot.work(effort)
  rest = plot.account.earned() - earned_before
  @purse += rest
  Payment { stretch, entry, rest }
}
