// The axes of the graphs of length against rod. Both are logarithmic, so a shore that's equally
// ragged at every scale makes a straight line. Every stretch has the same axes, to compare slopes.
import ../rules/account { Account }
import ../rules/firm { Firm }
import ../rules/forecast { forecast }
import ../rules/geometry { Point }
import ../rules/rods { Rod }
import ../rules/units { mile }

const least_miles = 4
const round_miles = [4, 6, 10, 15, 25, 40, 60, 100, 150, 250]

pub data Axes { last_rod: Rod, most_miles: Int }

// They reach one rod past the firm's shortest, and are tall enough for every line and forecast.
pub fn Axes.new(firm: Firm) -> Axes {
  last_rod = firm.outfit.rod.next_shorter() else firm.outfit.rod
  var longest = 0
  for plot in firm.plots {
    longest =
      max(longest, max(plot.account.record, forecast(plot.account, last_rod)?.inches else 0))
  }

  most_miles = round_miles.first_where(miles => miles * mile >= longest) else longest.ceil_div(mile)
  Axes { last_rod, most_miles }
}

// From 0 at the league rod to 1 at the last.
pub fn Axes.across(self, rod: Rod) -> F64 { share(Rod.league.inches, rod.inches, @last_rod.inches) }

// From 0 at the top to 1 at the bottom.
pub fn Axes.down(self, inches: Int) -> F64 { share(@most_miles * mile, inches, least_miles * mile) }

fn share(from: Int, value: Int, to: Int) -> F64 {
  (F64(value) / F64(from)).ln() / (F64(to) / F64(from)).ln()
}

pub fn Axes.place(self, rod: Rod, inches: Int) -> Point {
  Point { x: @across(rod), y: @down(inches) }
}

pub fn Axes.line(self, account: Account) -> List<Point> {
  account.reports().map(report => @place(report.rod, report.inches()))
}

pub fn Axes.mile_ticks(self) -> List<Int> { round_miles.filter(miles => miles <= @most_miles) }

// As many rods as there's room to name, counting back from the last.
pub fn Axes.rod_ticks(self) -> List<Rod> {
  var ticks: List<Rod> = [@last_rod]
  for rod in Rod.all.reversed() {
    if @across(ticks[ticks.size - 1]) - @across(rod) >= 0.15 { ticks.push(rod) }
  }

  ticks.reversed()
}

expect Axes { last_rod: :foot, most_miles: 100 }.down(20 * mile).is_near(0.5, 1e-9)
expect Axes { last_rod: :foot, most_miles: 100 }.place(:foot, 100 * mile).x == 1.0
expect Axes { last_rod: :half_mile, most_miles: 10 }.rod_ticks() == [:league, :mile, :half_mile]
expect Axes(Firm()) == Axes { last_rod: :half_mile, most_miles: 10 }
