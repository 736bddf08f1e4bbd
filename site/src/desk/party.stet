// Who's on a survey that's under way, and the orders that change that.
import ../office
import ../rules/island { Stretch }
import ../rules/plot { Plot }
import ../words
import ./orders

pub view Party(plot: Plot) {
  live stretch = plot.stretch
  live names = words.listed(plot.party().map(who => Text(who.title)))
  live pace = office.firm.party_pace(@stretch)

  // The words come after the buttons, which then stay under the pointer as the party grows.
  <div class="row">
    <button
      class="small"
      disabled={not office.firm.can_help(@stretch)}
      on.click={orders.add_helper(@stretch)}
    >
      "Add a helper"
    </button>
    <button
      class="small"
      disabled={not plot.has_helper()}
      on.click={orders.release_helper(@stretch)}
    >
      "Release a helper"
    </button>
  </div>
  if office.firm.can_help(@stretch) {
    <Borrowing stretch={@stretch}/>
  } else {
    <p class="hint">"Nobody is idle, and no other party has a helper to spare."</p>
  }
  <p id="party" role="status">"{@names}, at {@pace.with_commas()} steps a minute."</p>
}

// Says who an order for this stretch would take off other work, if anyone.
pub view Borrowing(stretch: Stretch) {
  if office.firm.lender(stretch) is some(lender) and office.firm.next_to_go(stretch) is some(who) {
    <p id="borrowing">"The next to go would be {who.title}, borrowed from {lender.title}."</p>
  }
}
