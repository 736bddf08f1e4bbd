// The list of stretches, for comparing them and sending people out quickly.
import ../news
import ../office
import ../rules/catalogue { Outfit }
import ../rules/firm { Firm }
import ../rules/forecast { forecast }
import ../rules/island { Stretch }
import ../rules/plot { Plot }
import ../selection
import ../words
import ./graph { Sparkline }
import ./orders
import ./prospect { pay_and_time }

pub view StretchList() {
  <section class="stretches" aria-label="Stretches of shore">
    <ul>
      for stretch in Stretch.all { <StretchRow plot={office.firm.plot(stretch)}/> }
    </ul>
    // These buttons give orders for stretches that the panel isn't showing.
    if borrowing(office.firm) is some(warning) { <p id="lenders">{warning}</p> }
  </section>
}

// Every order borrows from the same party, apart from one to help that party itself.
fn borrowing(firm: Firm) -> Text? {
  lenders = Stretch.all.filter_map(stretch => firm.lender(stretch))
  largest = try lenders.max_by(lender => lenders.count(other => other == lender))
  warning = "Nobody is idle, so these borrow from {largest.title}."
  next = firm.lender(largest) else return warning
  "{warning} Help there borrows from {next.title}."
}

view StretchRow(plot: Plot) {
  var has_just_sent = false
  live stretch = plot.stretch
  live rod = orders.usual_rod(plot, office.firm.outfit.rod)
  live obstacle = office.firm.obstacle(@stretch, @rod)
  live is_under_way = not plot.party().is_empty()

  // One button is Send and then Help, so that it keeps the keyboard's focus.
  fn press(click_count: Int) {
    follows_send = replace(edit @has_just_sent, not @is_under_way)
    if @is_under_way {
      orders.help(@stretch, click_count, follows_send)
    } else {
      orders.send(@stretch, @rod)
    }
  }

  <li id="row-{@stretch.name}" class.selected={selection.stretch == @stretch}>
    <button
      class="plain about"
      aria-label={@stretch.title}
      aria-pressed={selection.stretch == @stretch}
      on.click={orders.visit(@stretch)}
    >
      <span class="trend"><Sparkline account={plot.account}/></span>
      <strong>{@stretch.title}</strong>
      <span class="record">{words.miles(plot.account.record)}</span>
      <small>{status(plot, office.firm.outfit)}</small>
    </button>
    if plot.job is some(job) {
      <div class="progress" style.width="{100.0 * job.progress()}%"></div>
    }
    if news.windfalls.get(@stretch) is some(payment) {
      <span class="windfall" key={payment.entry.report.rod}>"+{words.money(payment.rest)}"</span>
    }
    <button
      class="small send"
      class.help={@is_under_way}
      class.spent={@obstacle is some(:already_measured)}
      aria-label="{if @is_under_way { "Help at" } else { "Send to" }} {@stretch.title}"
      disabled={
        if @is_under_way { not office.firm.can_help(@stretch) } else { @obstacle is not none }
      }
      on.click={press(event.click_count)}
    >
      if @is_under_way { "Help" } else { "Send" }
    </button>
  </li>
}

fn status(plot: Plot, outfit: Outfit) -> Text {
  if plot.job is some(job) {
    who = job.party.first()?.title else "Called off"
    helpers = if plot.has_helper() { " + {job.party.size - 1}" } else { "" }
    return "{who}{helpers}, step {Int(job.walk.steps).with_commas()}"
  }

  if plot.account.has_used(outfit.rod) {
    return if outfit.rod == :foot { "Measured to the foot" } else { "Needs a shorter rod" }
  }

  guess = forecast(plot.account, outfit.rod) else return "Not yet surveyed"
  "About {pay_and_time(guess.pay, guess.steps, outfit.kit.pace)}"
}
