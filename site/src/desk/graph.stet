// A stretch's length against the rod that measured it: large in the panel, and small in the list.
import ../office
import ../rules/account { Account }
import ../rules/forecast { forecast, slope }
import ../rules/geometry { Point }
import ../rules/rods { Rod }
import ../rules/units { mile }
import ../words
import ./axes { Axes }

live shared_axes = Axes(office.firm)

// The part of a drawing that the axes span.
data Frame { left: F64, top: F64, width: F64, height: F64 }

const large = Frame { left: 40.0, top: 10.0, width: 244.0, height: 150.0 }
const small = Frame { left: 3.0, top: 3.0, width: 34.0, height: 30.0 }

fn Frame.x(self, share: F64) -> F64 { (@left + share * @width).round_to(1) }
fn Frame.y(self, share: F64) -> F64 { (@top + share * @height).round_to(1) }

fn Frame.points(self, line: [Point]) -> Text {
  line.map(point => "{@x(point.x)},{@y(point.y)}").join(" ")
}

pub view Sparkline(account: Account) {
  live line = @shared_axes.line(account)

  <svg class="sparkline" viewBox="0 0 40 36" aria-hidden="true">
    <path class="grid" d="M1 2V35H39"/>
    <polyline class="line" points={small.points(@line)}/>
    if @line.last() is some(end) { <circle cx={small.x(end.x)} cy={small.y(end.y)} r="2"/> }
  </svg>
}

pub view Graph(account: Account) {
  <figure>
    <svg viewBox="0 0 304 194" role="group" aria-label="Length against rod">
      <Grid axes={@shared_axes}/>
      for plot in office.firm.plots key plot.stretch {
        <polyline class="other" points={large.points(@shared_axes.line(plot.account))}/>
      }
      <polyline class="line" points={large.points(@shared_axes.line(account))}/>
      for i, report in account.reports() key i {
        <Dot
          class="measured"
          at={@shared_axes.place(report.rod, report.inches())}
          radius={3.5}
          tip="{report.rod.title} rod: {words.miles(report.inches())}"
        />
      }
      <Guesses account={account} axes={@shared_axes}/>
    </svg>
    <figcaption>{verdict(account)}</figcaption>
  </figure>
}

view Grid(axes: Axes) {
  for miles in axes.mile_ticks() {
    y = large.y(axes.down(miles * mile))
    <line class="grid" x1={large.x(0.0)} x2={large.x(1.0)} y1={y} y2={y}/>
    <text class="length" x={large.left - 6.0} y={y + 4.0}>"{miles} mi"</text>
  }
  for rod in axes.rod_ticks() {
    x = large.x(axes.across(rod))
    <line class="grid" x1={x} x2={x} y1={large.y(0.0)} y2={large.y(1.0)}/>
    <text class="rod" x={x} y={large.y(1.0) + 15.0}>{rod.short_title}</text>
  }
  <text class="title" x={large.x(0.5)} y="190">"ever shorter rods →"</text>
}

// The line carried on, in dashes, to each shorter rod on the graph.
view Guesses(account: Account, axes: Axes) {
  live from = axes.line(account).last() else Point { x: 0.0, y: 1.0 }

  for rod in Rod.all if @from.x < axes.across(rod) <= 1.0 {
    guess = forecast(account, rod) else continue
    at = axes.place(rod, guess.inches)
    if rod == axes.last_rod {
      <polyline class="onward" points={large.points([@from, at])}/>
    }
    <Dot
      class="guessed"
      at={at}
      radius={3.0}
      tip="{rod.title} rod: perhaps {words.miles(guess.inches)}"
    />
  }
}

// A point on the graph. It takes the focus, so that the keyboard can read its tip too.
view Dot(at: Point, radius: F64, tip: Str, ...circle) {
  <circle
    ...
    cx={large.x(at.x)}
    cy={large.y(at.y)}
    r={radius}
    tabindex="0"
    role="img"
    aria-label={tip}
    data-tip={tip}
  />
}

fn verdict(account: Account) -> Text {
  steepness = slope(account) else return "So far there's only the old chart's point."
  percent = (100.0 * (steepness.exp2() - 1.0)).round().to_int_clamped()
  if percent == 0 { return "Worked out: halving the rod adds next to nothing." }
  "{character(percent)}: halving the rod adds about {percent}%."
}

table character(percent: Int) -> Str {
  0..=3  => "Smooth"
  4..=11 => "Uneven"
  else   => "Ragged"
}
