// The game in hand, and the clock and the orders that change it.
import ./news
import ./rules/firm { Firm, Payment }
import ./rules/game { Game }
import ./saving

// After time away there may be millions of steps to work through, so they're spread over frames.
const steps_per_frame = 6000

// A gap of more than so many milliseconds counts as time away.
const least_absence = 5000

live saved = saving.saved_game(on.replace: take_up(value))
var game: Game = @saved.latest

// The pay that came in while the page was closed or hidden, until that has all been worked out.
var back_pay: List<Payment>? = none

pub live firm = @game.firm
pub live is_clerk_on_duty = @game.is_clerk_on_duty
pub live is_opening = @saved.is_opening
pub live is_catching_up = @back_pay is not none

fn now() -> SafeInt {
  SafeInt.of(Clock.now().ms()) else panic("the clock is out of range")
}

task keep_time {
  run while not @is_opening

  loop {
    _ = await Window.next_frame()
    @saved.before_work()
    was_paid = work()
    @saved.after_work(@game, was_paid, @is_catching_up)
  }
}

// Returns whether any survey was paid for.
fn work() -> Bool {
  time = now()
  if @back_pay is none and time - @game.clock > least_absence { @back_pay = [] }

  payments = @game.run_until(time, most_steps: steps_per_frame)
  if edit @back_pay is some(earlier) {
    earlier.extend(payments)
  } else {
    for payment in payments { news.announce(payment) }
  }

  if @game.clock == time and @back_pay.take() is some(all) { news.welcome_back(all) }
  not payments.is_empty()
}

fn take_up(take other: Game) {
  @game = other
  @back_pay = none
}

// Every order is saved, even one that the firm refuses. That does no harm, and the desk disables
// any button whose order would be refused.
pub fn give_order<R: Owned>(order: fn(edit Firm) -> R) -> R {
  answer = order(edit @game.firm)
  @saved.save_order(@game)
  answer
}

pub fn set_clerk_on_duty(is_on_duty: Bool) {
  @game.is_clerk_on_duty = is_on_duty
  @saved.save_order(@game)
}

pub fn start_afresh() {
  take_up(Game { firm: Firm(), clock: now() })
  news.clear_windfalls()
  @saved.save_order(@game)
}
