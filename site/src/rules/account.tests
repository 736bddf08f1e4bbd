fn yards(steps: u32, gap: Int = 0) -> Report { Report { rod: :yard, steps, gap } }

test "a survey earns only its excess over the record" {
  var account = Account(Report { rod: :league, steps: 0, gap: 3600 })
  expect account.file(yards(110, gap: 5)).pay == 365
  expect account.file(yards(110, gap: 5)).pay == 0
  expect account.file(yards(105)).pay == 0
  expect account.file(yards(111)).pay == 31
  expect account.record == 3996 and account.earned() == 396
}

test "what's drawn counts as earned, and a report then adds only the rest of its pay" {
  var account = Account(Report { rod: :league, steps: 0, gap: 3600 })
  account.draw(400)
  expect account.earned() == 400
  expect account.file(yards(110)).pay == 360 and account.earned() == 400
  expect account.file(yards(112)).pay == 72 and account.earned() == 432
}

test "the order of the surveys doesn't change what they earn in all" (reports: List<Report>) {
  old_chart = Report { rod: :league, steps: 2, gap: 7 }
  var forward = Account(old_chart), backward = Account(old_chart)
  expect reports.sum(report => forward.file(report).pay)
    == reports.reversed().sum(report => backward.file(report).pay)
}

test "measurements are listed by rod, whichever came first" {
  var account = Account(Report { rod: :league, steps: 1, gap: 0 })
  _ = account.file(yards(9))
  _ = account.file(Report { rod: :chain, steps: 1, gap: 0 })
  expect account.reports().map(report => report.rod) == [:league, :chain, :yard]
  expect account.has_used(:league) and account.has_used(:chain) and not account.has_used(:mile)
}
