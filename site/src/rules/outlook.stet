// What can be said of a survey before it ends.
import ./forecast { forecast }
import ./plot { Plot }
import ./rods { Rod }

// Once a survey has outrun its graph, nobody can know where it will end.
pub type Outlook = guess(pay: Int, steps_left: Size) | outrun(least_pay: Int)

// There's none until the stretch's graph has a line to go by.
pub fn outlook(plot: Plot, rod: Rod) -> Outlook? {
  claim (result is none) == (forecast(plot.account, rod) is none)

  // A guess is the graph's, and its steps lead from the last peg to where the graph puts the end.
  // So there's no guess at all for a survey that has gone past there.
  claim if result is some(:guess(pay, steps_left)) {
    forecast(plot.account, rod) is some(graph)
      and pay == graph.pay
      and 0 <= graph.inches - (plot.steps_with(rod) + steps_left) * rod.inches < rod.inches
  }

  // A survey has outrun its graph just when its whole steps come to more than that suggests.
  claim (result is some(:outrun(_)))
    == (plot.job is some(job)
      and job.walk.rod == rod
      and forecast(plot.account, rod) is some(graph)
      and job.walk.steps * rod.inches > graph.inches)
  claim if result is some(:outrun(least_pay)) { least_pay == plot.least_pay(rod) }

  graph = try forecast(plot.account, rod)
  steps_left = graph.steps - plot.steps_with(rod)
  if steps_left < 0 { :outrun(plot.least_pay(rod)) } else { :guess(graph.pay, steps_left) }
}
