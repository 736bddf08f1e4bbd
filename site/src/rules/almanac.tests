import ./survey { Walk }

// Saved games hold lengths and pegs, and are checked against the almanac. So if this fails, the
// shore has moved, and to write the almanac afresh would lose everyone's game.
test "the almanac has what each rod really finds, at every milestone and at the end" {
  set_time_limit(180s)
  stretch = each(Stretch.all)
  shore = stretch.shore()
  var passed = 0
  for rod in Rod.all {
    var walk = Walk(shore, rod)
    while walk.step(shore) is none {
      if walk.steps % milestone_steps != 0 { continue }
      expect milestone(stretch, rod, walk.steps) == walk.peg
      passed += 1
    }

    expect walk.step(shore) == report(stretch, rod)
  }

  expect milestones.count((survey, _) => survey.0 == stretch) == passed
}
