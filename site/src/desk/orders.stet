// What the desk's buttons do. Each gives an order, or turns the chart, or both. The views only read
// the office.
//
// A `click_count` is 0 from the keyboard, 1 for a click, 2 for the second half of a double click,
// and so on. Help, Draw and Buy go by it, and the other buttons act on every click.
import widgets/dialog
import ../map/lens
import ../office
import ../rules/catalogue { Ware }
import ../rules/island { Stretch }
import ../rules/plot { Plot }
import ../rules/rods { Rod }
import ../selection

pub fn visit(stretch: Stretch) {
  selection.select(stretch)
  lens.look_at(:stretch(stretch))
}

pub fn send(stretch: Stretch, rod: Rod) {
  if office.give_order(firm => firm.send(stretch, rod)) { visit(stretch) }
}

// The panel is on this stretch already, so its button leaves the chart where the player put it.
pub fn add_helper(stretch: Stretch) { _ = office.give_order(firm => firm.add_helper(stretch)) }

// The list's Help takes the place of Send, so the second half of a double click on Send does
// nothing. Any other click brings a helper, since that's how a party is made up quickly.
pub fn help(stretch: Stretch, click_count: Int, follows_send: Bool) {
  if follows_send and click_count == 2 { return }
  add_helper(stretch)
  visit(stretch)
}

pub fn release_helper(stretch: Stretch) { office.give_order(firm => firm.release_helper(stretch)) }
pub fn recall(stretch: Stretch) { office.give_order(firm => firm.recall(stretch)) }

// Money moves only on the first click of a run. A later one would draw for a step that was taken in
// between, or buy whatever came on sale next, and the run may have begun on another button.
fn is_repeat(click_count: Int) -> Bool { click_count > 1 }

pub fn draw(stretch: Stretch, click_count: Int) {
  if is_repeat(click_count) { return }
  _ = office.give_order(firm => firm.draw(stretch))
}

pub fn buy(ware: Ware, click_count: Int) {
  if is_repeat(click_count) { return }
  _ = office.give_order(firm => firm.buy(ware))
}

pub fn set_clerk_on_duty(is_on_duty: Bool) { office.set_clerk_on_duty(is_on_duty) }

pub action start_afresh() {
  skip if running

  detail = "You'll lose your purse, your rods and every record. The island stays just as it is."
  if await dialog.confirm(
    "Start afresh?",
    detail: detail,
    accept: "Wind up the firm",
    is_destructive: true,
  ) {
    office.start_afresh()
    selection.reset()
    lens.look_at(:whole_island)
  }
}

// A survey that's been begun is carried on, unless the player chooses another rod.
pub fn usual_rod(plot: Plot, shortest: Rod) -> Rod { plot.job?.walk.rod else shortest }
