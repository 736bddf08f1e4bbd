// Drawing the pay that a survey has already earned.
import ../office
import ../rules/plot { Plot }
import ../rules/rods { Rod }
import ../words

// `rod` is the one that's at work, or else the one that's chosen.
pub view Drawing(plot: Plot, rod: Rod) {
  live sum = plot.drawable()

  // The button has a row to itself, so that nothing moves as its sum grows.
  if plot.job?.walk.rod == rod {
    <div class="row">
      <button
        type="button"
        class="small"
        id="draw"
        disabled={@sum is none}
        // A double click draws once, and one that began on another button draws nothing.
        on.click={if event.click_count < 2 { office.draw(plot.stretch) }}
      >
        if @sum is some(sum) { "Draw {words.rough_money(sum)}" } else { "Draw pay" }
      </button>
    </div>
  }
  if plot.account.drawn > 0 { <p id="drawn" role="status">{total(plot, rod)}</p> }
}

// More has been drawn than this rod's steps have earned only if a survey is, or would be, given up.
fn total(plot: Plot, rod: Rod) -> Text {
  drawn = words.money(plot.account.drawn)
  if plot.account.drawn <= plot.least_pay(rod) { return "{drawn} drawn so far." }
  "{drawn} has been drawn ahead, and will come out of the next pay here."
}
