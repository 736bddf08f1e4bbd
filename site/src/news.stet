// Telling the player of pay that has come in.
import widgets/toasts
import ./rules/firm { Payment }
import ./rules/island { Stretch }
import ./words

// The pay that has just come in for each stretch, while the player was watching.
pub var windfalls = Map<Stretch, Payment>()

// A windfall lasts as long as its animation in stretches.css.
pub action announce(payment: Payment) {
  overlap if running

  @windfalls[payment.stretch] = payment
  await sleep(3s)
  @windfalls.retain((_, shown) => shown != payment)
}

pub fn clear_windfalls() { @windfalls.clear() }

pub fn welcome_back(payments: [Payment]) {
  if payments.is_empty() { return }
  pay = words.money(payments.sum(payment => payment.rest))
  toasts.show(
    "While you were away, {payments.size.with_noun("survey")} brought in {pay}.",
    duration: 10s,
  )
}
