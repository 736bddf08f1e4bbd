// The firm's work on one stretch of shore.
import json { Json }
import ./account { Account, Entry }
import ./catalogue { Surveyor }
import ./island { Stretch }
import ./money { is_a_penny_or_more, penny }
import ./rods { Rod }
import ./shore { last_mark }
import ./survey { Report, Walk, measure }

// Effort is a pace in steps a minute, times the milliseconds spent at it.
pub const effort_per_step = 60_000

// A survey that has been begun. Its party is in the order of joining, so the leader is first. If
// they're recalled it's empty, and the pegs stay in for the next.
pub data Job { walk: Walk, party: List<Surveyor>, effort: Size = 0 }
  where walk.peg.mark < last_mark and effort < effort_per_step

pub Job is Json {
  version = 2
  fn upgrade(take old: JobV1) -> Job {
    party: List<Surveyor> = if old.surveyor is some(who) { [who] } else { [] }
    Job { walk: old.walk, party, effort: old.effort }
  }
}

// A job as it was saved before there were parties.
data JobV1 { walk: Walk, surveyor: Surveyor?, effort: Size = 0 }
  where walk.peg.mark < last_mark and effort < effort_per_step

pub JobV1 is Json

// How far along the stretch it has come, from 0 to 1.
pub fn Job.progress(self) -> F64 { F64(@walk.peg.mark) / F64(last_mark) }

// All the effort that has gone into it.
pub spec fn Job.toil(self) -> Int { @walk.steps * effort_per_step + @effort }

pub type Plot {
  pub readonly stretch: Stretch,
  pub readonly account: Account,
  pub readonly job: Job?,
}
  // A rod is used on a stretch only once.
  claim if @job is some(job) { not @account.has_used(job.walk.rod) }
  claim every entry in @account.entries { entry.report.rod != @account.old_chart.rod }
  // allow(slow-guard): there are only thirteen rods.
  claim every i, one in @account.entries {
    every j, other in @account.entries { i == j or one.report.rod != other.report.rod }
  }
  // Until a survey ends or its pegs are pulled up, what it's sure to pay never falls.
  claim every method {
    if old @job is some(was) and @job is some(now) and was.walk.rod == now.walk.rod {
      @least_pay(now.walk.rod) >= old @least_pay(was.walk.rod)
    }
  }
  // No inch is paid for twice, since the length that's been paid for never falls. Nor is one paid
  // for before it's walked: that length grows only to a report's, or to where the whole steps
  // reach.
  claim every method {
    @account.paid_length() == max(old @account.paid_length(), @account.record)
      or old @account.paid_length() < @account.paid_length() == @stepped_inches()
  }
  // What's filed is the report of a whole walk, however often that was left and carried on.
  claim every method {
    if (old self).is_true() { @is_true() }
  }

pub Plot is Json

// Every length and every peg is what the rod really finds on this stretch. That's too slow to be a
// claim on the type, which would be checked whenever a game is loaded.
pub spec fn Plot.is_true(self) -> Bool {
  shore = @stretch.shore()
  @account.old_chart.is_true(shore)
    and (every entry in @account.entries { entry.report.is_true(shore) })
    and if @job is some(job) { job.walk.is_true(shore) }
}

// The effort that it takes to make all of its reports, and to bring its survey this far.
pub spec fn Plot.toil(self) -> Int {
  @account.entries.sum(entry => (entry.report.steps + 1) * effort_per_step)
    + (if @job is some(job) { job.toil() } else { 0 })
}

// The length of the unfinished survey's whole steps.
pub spec fn Plot.stepped_inches(self) -> Int {
  if @job is some(job) { job.walk.steps * job.walk.rod.inches } else { 0 }
}

// A farthing for each inch of that which is neither on record nor drawn for. It may be negative.
pub spec fn Plot.owed(self) -> Int { @stepped_inches() - @account.record - @account.drawn }

// The old chart was made with a rod a league long, and is the first record to beat.
pub fn Plot.new(stretch: Stretch) -> Plot {
  claim result.stretch == stretch and result.job is none
  claim result.account.earned() == 0 and result.account.drawn == 0
  claim result.account.old_chart.rod == :league and result.is_true()

  Plot { stretch, account: Account(measure(stretch.shore(), :league)), job: none }
}

// Everyone who's at work here, in the order of joining.
pub fn Plot.party(self) -> [Surveyor] {
  if @job is some(job) { job.party } else { [] }
}

// The whole steps so far of the unfinished survey, if that's with this rod.
pub fn Plot.steps_with(self, rod: Rod) -> Size {
  if @job is some(job) and job.walk.rod == rod { job.walk.steps } else { 0 }
}

// What those steps have earned already, at a farthing for each inch over the record.
pub fn Plot.least_pay(self, rod: Rod) -> Int {
  // It's what the survey would be paid if it ended here with no gap.
  claim if @job is some(job) and job.walk.rod == rod {
    result == max(0, Report { rod, steps: job.walk.steps, gap: 0 }.inches() - @account.record)
  } else {
    result == 0
  }

  max(0, @steps_with(rod) * rod.inches - @account.record)
}

// What the unfinished survey's steps have earned and hasn't been drawn, if that's a penny or more.
pub fn Plot.drawable(self) -> Size? {
  claim (result is not none) == is_a_penny_or_more(@owed())
  claim if result is some(sum) { sum == @owed() }

  job = try @job
  sum = @least_pay(job.walk.rod) - @account.drawn
  if sum < penny { none } else { sum }
}

// So much more has been drawn. The survey, the reports and the record are as they were.
pub spec fn is_drawn_on(was: Plot, now: Plot, sum: Int) -> Bool {
  now.account.drawn == was.account.drawn + sum
    and identical(now.job, was.job)
    and now.stretch == was.stretch
    and now.account.entries == was.account.entries
    and now.account.old_chart == was.account.old_chart
    and now.account.record == was.account.record
}

pub fn Plot.draw(edit self) -> Size? {
  claim result == old @drawable()
  claim if result is some(sum) {
    is_drawn_on(old self, self, sum)
  } else {
    identical(self, old self)
  }

  sum = try @drawable()
  @account.draw(sum)
  sum
}

// Someone has set out with `rod`: from the last peg if that was made with it, or else from the
// start.
pub spec fn is_begun(was: Plot, now: Plot, rod: Rod) -> Bool {
  job = now.job else return false
  is_from_right_place = if was.job is some(earlier) and earlier.walk.rod == rod {
    identical(job.walk, earlier.walk) and job.effort == earlier.effort
  } else {
    identical(job.walk, Walk(was.stretch.shore(), rod)) and job.effort == 0
  }

  is_from_right_place
    and job.walk.rod == rod
    and not job.party.is_empty()
    and now.stretch == was.stretch
    and identical(now.account, was.account)
}

// The party is now this one. The pegs, the part of a step and the account are as they were.
pub spec fn is_regrouped(was: Plot, now: Plot, party: [Surveyor]) -> Bool {
  now.party() == party
    and identical(now.job?.walk, was.job?.walk)
    and now.job?.effort == was.job?.effort
    and now.stretch == was.stretch
    and identical(now.account, was.account)
}

// The helper who joined last has left, and that's all.
pub spec fn is_released(was: Plot, now: Plot) -> Bool {
  was.party().size > 1 and is_regrouped(was, now, was.party()[..was.party().size - 1])
}

// If anything has changed, it's that helpers have joined a survey that was under way.
pub spec fn is_reinforced(was: Plot, now: Plot) -> Bool {
  if was.party().is_empty() { return identical(now, was) }
  is_regrouped(was, now, now.party()) and now.party().starts_with(was.party())
}

// Carries on from the last peg if that was made with this rod, and otherwise starts afresh.
pub fn Plot.begin(edit self, rod: Rod, surveyor: Surveyor) {
  require not @account.has_used(rod)

  claim is_begun(old self, self, rod) and @party() == [surveyor]

  if edit @job is some(job) and job.walk.rod == rod {
    job.party = [surveyor]
  } else {
    @job = Job { walk: Walk(@stretch.shore(), rod), party: [surveyor] }
  }
}

pub fn Plot.join(edit self, helper: Surveyor) {
  require not @party().is_empty()

  claim is_regrouped(old self, self, (old self).party() + [helper])

  if edit @job is some(job) { job.party.push(helper) }
}

pub fn Plot.has_helper(self) -> Bool { @party().size > 1 }

// Lets go of the helper who joined last.
pub fn Plot.release(edit self) {
  require @has_helper()

  claim is_released(old self, self)

  if edit @job is some(job) { _ = job.party.pop() }
}

pub fn Plot.recall(edit self) {
  claim is_regrouped(old self, self, [])

  if edit @job is some(job) { job.party.clear() }
}

// Just this much effort has been spent on the survey, if anyone was there. It can't have ended
// before there was enough for every step and for the gap.
pub spec fn is_worked(was: Plot, now: Plot, effort: Int) -> Bool {
  before = was.job else return identical(now, was)
  if before.party.is_empty() { return identical(now, was) }
  if now.job is some(after) {
    return after.toil() == before.toil() + effort
      and after.walk.rod == before.walk.rod
      and after.party == before.party
      and identical(now.account, was.account)
  }

  entry = now.account.entries.last() else return false
  now.account.entries == was.account.entries + [entry]
    and now.account.old_chart == was.account.old_chart
    and now.account.drawn == max(0, was.account.drawn - entry.pay)
    and entry.report.rod == before.walk.rod
    and (entry.report.steps + 1) * effort_per_step <= before.toil() + effort
}

// As `is_worked`, where each member of the party has spent this much.
pub spec fn is_worked_by_each(was: Plot, now: Plot, effort_each: Int) -> Bool {
  is_worked(was, now, was.party().size * effort_each)
}

// Has the party spend so much effort between them. If that finishes the survey, it's filed and the
// job ends.
pub fn Plot.work(edit self, effort: Size) -> Entry? {
  claim @stretch == old @stretch
  claim is_worked(old self, self, effort)
  claim if result is some(entry) { @account.entries == old @account.entries + [entry] }

  // Only a finished survey is paid for, and only for its excess.
  claim if result is some(entry) {
    @job is none
      and entry.pay == max(0, entry.report.inches() - old @account.record)
      and @account.record == old @account.record + entry.pay
  } else {
    identical(@account, old @account) and @party() == old @party()
  }

  // Neither more steps nor the final pay come to less than the survey was sure of.
  claim every rod: Rod { (result?.pay else @least_pay(rod)) >= old @least_pay(rod) }

  job = try @job
  if job.party.is_empty() { return none }
  shore = @stretch.shore()
  total = job.effort + effort
  var walk = job.walk
  for taken in 0..total / effort_per_step {
    invariant walk.peg.mark < last_mark and walk.steps == job.walk.steps + taken

    if walk.step(shore) is some(report) {
      @job = none
      return @account.file(report)
    }
  }

  @job = Job { walk, party: job.party, effort: total % effort_per_step }
  none
}
