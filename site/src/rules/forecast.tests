import ./survey { Report }

fn account_of(reports: [(Rod, u32)]) -> Account {
  var account = Account(Report { rod: :league, steps: 1, gap: 0 })
  for (rod, steps) in reports { _ = account.file(Report { rod, steps, gap: 0 }) }
  account
}

expect forecast(account_of([]), :mile) is none

test "a stretch that doubled over two halvings of the rod is expected to do so again" {
  account = account_of([(:mile, 4), (:half_mile, 9), (:quarter_mile, 32)])
  expect forecast(account, :half_furlong)
    == Forecast { inches: 16 * 63360, steps: 256, pay: 8 * 63360 }
}

test "a graph that's flat or falling promises nothing" {
  expect forecast(account_of([(:mile, 3)]), :foot)?.pay == 0
  expect forecast(account_of([(:mile, 2)]), :foot)?.pay == 0
}

test "nor does a longer rod than has been used already" {
  expect forecast(account_of([(:furlong, 80)]), :mile)?.pay == 0
}
