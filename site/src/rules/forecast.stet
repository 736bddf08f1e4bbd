// Guessing what a rod would find, from a stretch's graph alone. It never looks at the shore, so a
// stretch that changes its nature at some scale takes the guess by surprise.
import ./account { Account }
import ./rods { Rod }

pub data Forecast { inches: Int, steps: Int, pay: Int }

// The graph's slope over its last three points, with both axes on a log scale. It's 0 for a
// straight shore, and about 0.3 for the most ragged. There's none until there are two points.
pub fn slope(account: Account) -> F64? {
  reports = account.reports()
  (longer, shorter) = (reports[max(0, reports.size - 3)], reports[reports.size - 1])
  if longer.rod == shorter.rod { return none }
  growth = F64(shorter.inches()) / F64(longer.inches())
  max(0.0, growth.ln() / (F64(longer.rod.inches) / F64(shorter.rod.inches)).ln())
}

// Carries the graph on in a straight line from its last point.
pub fn forecast(account: Account, rod: Rod) -> Forecast? {
  reports = account.reports()
  last = reports[reports.size - 1]
  growth = (F64(last.rod.inches) / F64(rod.inches)).pow(try slope(account))
  inches = (F64(last.inches()) * growth).round().to_int_clamped(0, 1 << 50)
  Forecast { inches, steps: inches / rod.inches, pay: max(0, inches - account.record) }
}
