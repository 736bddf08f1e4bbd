// Who's on a survey that's under way, and the orders that change that.
import ../office
import ../rules/plot { Plot }
import ../words

pub view Party(plot: Plot) {
  live stretch = plot.stretch
  live names = words.listed(plot.party().map(who => Text(who.title)))
  live pace = office.firm.party_pace(@stretch)

  // The words come after the buttons, which then stay under the pointer as the party grows.
  <div class="row">
    <button
      class="small"
      disabled={not office.firm.can_help(@stretch)}
      on.click={office.add_helper(@stretch)}
    >
      "Add a helper"
    </button>
    <button
      class="small"
      disabled={not plot.has_helper()}
      on.click={office.release_helper(@stretch)}
    >
      "Release a helper"
    </button>
  </div>
  <p id="party" role="status">"{@names}, at {@pace.with_commas()} steps a minute."</p>
}
