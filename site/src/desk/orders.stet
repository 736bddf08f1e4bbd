// What the desk's buttons do. Each gives an order, or turns the chart, or both.
import widgets/dialog
import ../map/lens
import ../office
import ../rules/island { Stretch }
import ../rules/plot { Plot }
import ../rules/rods { Rod }
import ../selection

pub fn visit(stretch: Stretch) {
  selection.select(stretch)
  lens.look_at(:stretch(stretch))
}

pub fn send(stretch: Stretch, rod: Rod) {
  if office.send(stretch, rod) { visit(stretch) }
}

pub fn help(stretch: Stretch) {
  office.add_helper(stretch)
  visit(stretch)
}

pub action start_afresh() {
  skip if running

  detail = "You'll lose your purse, your rods and every record. The island stays just as it is."
  if await dialog.confirm(
    "Start afresh?",
    detail: detail,
    accept: "Wind up the firm",
    is_destructive: true,
  ) {
    office.start_afresh()
    selection.reset()
    lens.look_at(:whole_island)
  }
}

// A survey that's been begun is carried on, unless the player chooses another rod.
pub fn usual_rod(plot: Plot, shortest: Rod) -> Rod { plot.job?.walk.rod else shortest }
