// Drawing the pay that a survey has already earned.
import ../rules/plot { Plot }
import ../rules/rods { Rod }
import ../words
import ./orders

// `rod` is the one that's at work, or else the one that's chosen.
pub view Drawing(plot: Plot, rod: Rod) {
  var is_holding_focus = false
  live sum = plot.drawable()

  fn press(click_count: Int) {
    orders.draw(plot.stretch, click_count)

    // A disabled button loses the keyboard's focus, so its row holds that until there's more to
    // draw.
    if click_count == 0 {
      @is_holding_focus = true
      Window.focus("drawing")
    }
  }

  // The button has a row to itself, so that nothing moves as its sum grows.
  if plot.job?.walk.rod == rod {
    <div class="row" id="drawing" tabindex="-1" on.blur={@is_holding_focus = false}>
      <button
        type="button"
        class="small"
        id="draw"
        disabled={@sum is none}
        autofocus={@is_holding_focus and @sum is not none}
        on.click={press(event.click_count)}
      >
        if @sum is some(sum) { "Draw {words.rough_money(sum)}" } else { "Draw pay" }
      </button>
    </div>
  }
  if plot.account.drawn > 0 { <p id="drawn" role="status">{total(plot, rod)}</p> }
}

// More has been drawn than this rod's steps have earned only if a survey is, or would be, given up.
fn total(plot: Plot, rod: Rod) -> Text {
  drawn = words.money(plot.account.drawn)
  if plot.account.drawn <= plot.least_pay(rod) { return "{drawn} drawn so far." }
  "{drawn} has been drawn ahead, and will come out of the next pay here."
}
