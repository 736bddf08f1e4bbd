// The game that's being played: its clock, its saving, and the orders that the page can give it.
import storage
import widgets/toasts
import ./attention { Attention }
import ./news
import ./rules/audit
import ./rules/catalogue { Ware }
import ./rules/firm { Firm, Payment }
import ./rules/game { Game }
import ./rules/island { Stretch }
import ./rules/rods { Rod }
import ./spare { Spare }

// After time away there may be millions of steps to work through, so they're spread over frames.
const steps_per_frame = 6000

// These two are in milliseconds. All that happens after a save can be worked out again from it, so
// saving between orders only makes that quicker.
const save_interval = 15_000
const least_absence = 5000

// Another tab may be playing the same game, and its orders count here too.
live saved = storage.slot(
  spare.save_key,
  Game { firm: Firm() },
  from_text: audit.read_game,
  on.outside_change: load(),
)

var game: Game = @saved.value

// Until the spare has been looked at, the game in hand may be from before a crash's last orders.
pub var is_opening = true

// When a save was last tried, so that full storage isn't tried again in every frame.
var saved_at = 0
var has_unsaved_pay = false

// The pay that came in while the page was closed or hidden, until that has all been worked out.
var back_pay: List<Payment>? = none

pub live firm = @game.firm
pub live is_clerk_on_duty = @game.is_clerk_on_duty
pub live is_catching_up = @back_pay is not none

fn now() -> SafeInt {
  SafeInt.of(Clock.now().ms()) else panic("the clock is out of range")
}

task open_books {
  match await spare.standing() {
    :ahead(newer) => put_back(newer)
    :behind => if @saved.found is not none { spare.keep() }
    :level | :unknown => {}
  }

  @is_opening = false
}

// The game has to open even if the browser never answers. A spare that comes late is still put
// back, unless an order has overtaken it.
task stop_waiting_for_spare {
  await sleep(10s)
  @is_opening = false
}

// A spare that can't be read may be a later release's, so it's put back as it is.
fn put_back(newer: Spare) {
  if audit.read_game(newer.save) is some(recovered) {
    @saved.set(recovered)
    take_up(recovered)
    if @saved.has_failed { return }
  } else {
    if not Storage.set(:local, spare.save_key, newer.save) { return }
    @saved.read_again()
    take_up(Game { firm: Firm() })
  }

  _ = spare.note(newer.stamp)
}

task keep_time {
  run while not @is_opening

  loop {
    _ = await Window.next_frame()
    work()
    if is_save_due() and may_save_unasked() { save() }
  }
}

task warn_of_unreadable_save {
  run while not @is_opening

  var was_unreadable = @saved.is_unreadable
  if was_unreadable {
    warn("Your saved game couldn't be read, so this is a new one.")
  }

  loop {
    _ = await Window.next_frame()
    if @saved.is_unreadable and not was_unreadable {
      warn(
        "Another tab saved a game that can't be read here. If your next order can't be saved, this page is out of date, so reload it."
      )
    }

    was_unreadable = @saved.is_unreadable
  }
}

fn warn(text: Str) { toasts.show(text, kind: :warning, duration: 0s) }

fn is_save_due() -> Bool {
  is_busy = @game.firm.steps_a_minute() > 0
  is_stale = is_busy and (@game.clock - @saved_at).abs() > save_interval
  not @is_catching_up and (@has_unsaved_pay or is_stale)
}

// A browser has no lock on its storage, so a window that isn't being used could undo an order in
// the one that is. And a save that can't be read may be a later version's.
fn may_save_unasked() -> Bool { Attention.is_here() and not @saved.is_unreadable }

fn work() {
  // A tab that the browser had frozen may not have heard of another tab's saves.
  @saved.read_again()
  time = now()
  if @back_pay is none and time - @game.clock > least_absence { @back_pay = [] }

  payments = @game.run_until(time, most_steps: steps_per_frame)
  if not payments.is_empty() { @has_unsaved_pay = true }
  if edit @back_pay is some(earlier) {
    earlier.extend(payments)
  } else {
    for payment in payments { news.announce(payment) }
  }

  if @game.clock == time and @back_pay.take() is some(all) { news.welcome_back(all) }
}

// If the save has been removed, the game in hand is all that there is.
fn load() {
  if @saved.found is some(found) { take_up(found) }
}

fn take_up(take other: Game) {
  @game = other
  @back_pay = none
  @has_unsaved_pay = false
}

fn save() {
  @saved.set(@game)
  @saved_at = @game.clock
  @has_unsaved_pay = false
}

// Work needs no spare, since it can be done again. And a save that was refused mustn't get one, or
// this page would replace the spare of a later release.
fn save_order() {
  save()
  if not @saved.has_failed { spare.keep() }
}

pub fn send(stretch: Stretch, rod: Rod) -> Bool {
  is_sent = @game.firm.send(stretch, rod)
  save_order()
  is_sent
}

pub fn add_helper(stretch: Stretch) {
  if @game.firm.add_helper(stretch) { save_order() }
}

pub fn release_helper(stretch: Stretch) {
  @game.firm.release_helper(stretch)
  save_order()
}

pub fn recall(stretch: Stretch) {
  @game.firm.recall(stretch)
  save_order()
}

pub fn draw(stretch: Stretch) {
  if @game.firm.draw(stretch) { save_order() }
}

pub fn buy(ware: Ware) {
  if @game.firm.buy(ware) { save_order() }
}

pub fn set_clerk_on_duty(is_on_duty: Bool) {
  @game.is_clerk_on_duty = is_on_duty
  save_order()
}

pub fn start_afresh() {
  take_up(Game { firm: Firm(), clock: now() })
  news.clear_windfalls()
  save_order()
}
