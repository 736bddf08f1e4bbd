// What can be said of a survey before it ends.
import ./forecast { forecast }
import ./plot { Plot }
import ./rods { Rod }

pub type Outlook = guess(pay: Int, steps_left: Size)

// There's none until the stretch's graph has a line to go by.
pub fn outlook(plot: Plot, rod: Rod) -> Outlook? {
  claim (result is none) == (forecast(plot.account, rod) is none)

  // A guess is the graph's, and its steps lead from the last peg to where the graph puts the end.
  // So there's no guess at all for a survey that has gone past there.
  claim if result is some(:guess(pay, steps_left)) {
    forecast(plot.account, rod) is some(graph)
      and pay == graph.pay
      and 0 <= graph.inches - (plot.steps_with(rod) + steps_left) * rod.inches < rod.inches
  }

  graph = try forecast(plot.account, rod)
  :guess(graph.pay, max(0, graph.steps - plot.steps_with(rod)))
}
