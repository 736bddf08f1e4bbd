import ./survey { Report }

fn steps_taken(plot: Plot) -> u32? { (try plot.job).walk.steps }

test "a survey pays when the gap has been measured, and not before" {
  var plot = Plot(:teeth)
  plot.begin(:mile, :pym)
  expect plot.work(10 * effort_per_step - 1) is none
  expect steps_taken(plot) == 9 and plot.account.earned() == 0

  // Nine miles and 58,136 inches, less the old chart's two leagues and 34,210 inches.
  expect plot.work(1) == Entry { report: Report { rod: :mile, steps: 9, gap: 58136 }, pay: 214_006 }
  expect plot.job is none and plot.work(effort_per_step) is none
}

test "a recalled survey stands still, and someone else can carry it on" {
  var plot = Plot(:teeth)
  plot.begin(:half_mile, :pym)
  _ = plot.work(5 * effort_per_step)
  plot.recall()
  expect plot.work(100 * effort_per_step) is none and steps_taken(plot) == 5
  plot.begin(:half_mile, :anning)
  expect steps_taken(plot) == 5 and plot.party() == [:anning]
  expect plot.work(20 * effort_per_step)?.report == Report { rod: :half_mile, steps: 24, gap: 9470 }
}

test "steps with one rod don't count toward a survey with another" {
  var plot = Plot(:teeth)
  plot.begin(:half_mile, :pym)
  _ = plot.work(5 * effort_per_step)
  plot.recall()
  plot.begin(:mile, :pym)
  expect steps_taken(plot) == 0
}
