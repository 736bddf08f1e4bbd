// The chandler's counter, with the next of each thing to buy.
import icons { Icon }
import ../office
import ../rules/catalogue { Offer, Ware }
import ../rules/firm { Firm }
import ../rules/forecast { forecast }
import ../rules/money { pound }
import ../rules/rods { Rod }
import ../words
import ./orders

pub view Shop() {
  <section class="shop" aria-label="Shop" tabindex="-1">
    for ware in Ware.all {
      <div class="ware" id="ware-{ware.name}">
        <h3><WareIcon ware={ware}/>{heading(ware)}</h3>
        if office.firm.outfit.offer(ware) is some(offer) {
          <OnSale ware={ware} offer={offer}/>
        } else if ware == :clerk {
          <ClerkSwitch/>
        } else {
          <p>{sold_out(ware)}</p>
        }
      </div>
    }
  </section>
}

table heading(ware: Ware) -> Str {
  :rod      => "Shorter rod"
  :surveyor => "Surveyor"
  :kit      => "Quicker pace"
  :clerk    => "Office"
}

table sold_out(ware: Ware) -> Str {
  :rod      => "Nobody makes a rod shorter than your foot."
  :surveyor => "Every surveyor in the kingdom works for you."
  else      => "Nothing on earth is quicker than steam."
}

view WareIcon(ware: Ware) {
  match ware {
    :rod => <Icon name={icons.ruler}/>
    :surveyor => <Icon name={icons.user_plus}/>
    :kit => <Icon name={icons.footprints}/>
    :clerk => <Icon name={icons.feather}/>
  }
}

view OnSale(ware: Ware, offer: Offer) {
  live price = offer.pounds * pound
  live saved = min(100, 100 * office.firm.purse / max(1, @price))

  <strong>{offer.title}</strong>
  <p>{benefit(office.firm, ware)}</p>
  if office.firm.outfit.has_rod(offer.needs) {
    <button
      class="small"
      style.background-size="{@saved}% 100%"
      aria-label="{verb(ware)} {offer.title} for {words.pounds(@price)}"
      disabled={not office.firm.can_buy(ware)}
      on.click={orders.buy(ware, event.click_count)}
    >
      "{verb(ware)} for {words.pounds(@price)}"
    </button>
  } else {
    <small>"Needs the {offer.needs.title} rod"</small>
  }
}

fn verb(ware: Ware) -> Str {
  if ware is :surveyor | :clerk { "Hire" } else { "Buy" }
}

fn benefit(firm: Firm, ware: Ware) -> Text {
  better = firm.outfit.improved(ware) else return ""
  match ware {
    :rod => rod_benefit(firm, better.rod)
    :surveyor => "Leads a survey, or helps one go faster."
    :kit => "{better.kit.pace.with_commas()} steps a minute, up from {firm.outfit.kit.pace.with_commas()}."
    :clerk => "Assigns idle hands while you're away."
  }
}

fn expected_pay(firm: Firm, rod: Rod) -> Int {
  firm.plots.sum(plot => forecast(plot.account, rod)?.pay else 0)
}

// What the firm's present rod has yet to earn isn't the new one's doing.
fn rod_benefit(firm: Firm, rod: Rod) -> Text {
  pay = expected_pay(firm, rod) - expected_pay(firm, firm.outfit.rod)
  if pay <= 0 { return "{rod.short_title} long. Fits into smaller coves." }
  "{rod.short_title} long. The graphs suggest {words.rough_money(pay)}."
}

view ClerkSwitch() {
  <strong>"Chief clerk"</strong>
  <p>"Sends idle hands to the steepest graphs, then to the smallest parties."</p>
  <label>
    <input
      type="checkbox"
      role="switch"
      checked={office.is_clerk_on_duty}
      on.change={orders.set_clerk_on_duty(checked)}
    />
    "On duty"
  </label>
}
