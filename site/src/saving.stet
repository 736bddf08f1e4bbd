// The saved game. No other file reads or writes it.
//
// It's written after each order (`save_order`), now and then as work goes on (`after_work`), and on
// opening, if a crash took orders that the spare still has (`put_back`).
//
// It replaces the game in hand when another tab saves (`take_outside_save`), and when the spare is
// put back.
import storage
import widgets/toasts
import ./attention { Attention }
import ./rules/audit
import ./rules/firm { Firm }
import ./rules/game { Game }
import ./spare { Spare }

const save_key = "game"

// In milliseconds. All that happens after a save can be worked out again from it, so saving between
// orders only makes that quicker.
const save_interval = 15_000

const new_game_warning = "Your saved game couldn't be read, so this is a new one."
const other_tab_warning = "Another tab saved a game that can't be read here. If your next order can't be saved, this page is out of date, so reload it."

// `on.replace` gets a game that has to take the place of the one in hand.
pub helper saved_game(on.replace: Game) {
  live slot = storage.slot(
    save_key,
    Game { firm: Firm() },
    from_text: audit.read_game,
    on.outside_change: take_outside_save(),
  )

  // It's a new game if there's no save that can be read.
  pub live latest = @slot.value

  // Until the spare has been looked at, the game in hand may be from before a crash's last orders.
  pub var is_opening = true

  // When a save was last tried, so that full storage isn't tried again in every frame.
  var saved_at = 0
  var has_unsaved_pay = false
  var was_unreadable = false

  // Work needs no spare, since it can be done again. And a save that was refused mustn't get one,
  // or this page would replace the spare of a later release.
  pub fn save_order(game: Game) {
    save(game)
    if not @slot.has_failed { keep_spare() }
  }

  // A tab that the browser had frozen may not have heard of another tab's saves.
  pub fn before_work() { @slot.read_again() }

  pub fn after_work(game: Game, was_paid: Bool, is_catching_up: Bool) {
    if was_paid { @has_unsaved_pay = true }
    if not is_catching_up and is_save_due(game) and may_save_unasked() { save(game) }
    warn_if_newly_unreadable(other_tab_warning)
  }

  fn is_save_due(game: Game) -> Bool {
    is_busy = game.firm.steps_a_minute() > 0
    @has_unsaved_pay or (is_busy and (game.clock - @saved_at).abs() > save_interval)
  }

  // A browser has no lock on its storage, so a window that isn't being used could undo an order in
  // the one that is. And a save that can't be read may be a later release's.
  fn may_save_unasked() -> Bool { Attention.is_here() and not @slot.is_unreadable }

  fn save(game: Game) {
    @slot.set(game)
    @saved_at = game.clock
    @has_unsaved_pay = false
  }

  fn keep_spare() {
    if Storage.get(:local, save_key) is some(text) { spare.keep(text) }
  }

  // If the save has been removed or can't be read, the game in hand is all that there is.
  fn take_outside_save() {
    if @slot.found is some(found) { hand_over(found) }
  }

  fn hand_over(game: Game) {
    @has_unsaved_pay = false
    on.replace(game)
  }

  // The game has to open even if the browser never answers. A spare that comes late is still put
  // back, unless an order has overtaken it.
  task open {
    look_at_spare()
    await sleep(10s)
    finish_opening()
  }

  action look_at_spare() {
    skip if running

    match await spare.standing() {
      :ahead(newer) => put_back(newer)
      :behind => if @slot.found is not none { keep_spare() }
      :level | :unknown => {}
    }

    finish_opening()
  }

  fn finish_opening() {
    if not @is_opening { return }
    @is_opening = false
    warn_if_newly_unreadable(new_game_warning)
  }

  // If the spare can't be written back, it stays ahead for the next visit to try again. Meanwhile
  // the newest game that can be read is played.
  fn put_back(newer: Spare) {
    is_written = match audit.read_game(newer.save) {
      some(recovered) => put_back_game(recovered)
      none => put_back_unreadable(newer.save)
    }

    if is_written { _ = spare.note(newer.stamp) }
  }

  fn put_back_game(recovered: Game) -> Bool {
    @slot.set(recovered)
    hand_over(recovered)
    not @slot.has_failed
  }

  // It may be a later release's, so it's written as it is, which the slot can't do. Then it's like
  // any other save that can't be read on opening, and a new game begins.
  fn put_back_unreadable(text: Str) -> Bool {
    if not Storage.set(:local, save_key, text) { return false }
    @slot.read_again()
    hand_over(Game { firm: Firm() })
    true
  }

  fn warn_if_newly_unreadable(warning: Str) {
    if @slot.is_unreadable and not @was_unreadable {
      toasts.show(warning, kind: :warning, duration: 0s)
    }

    @was_unreadable = @slot.is_unreadable
  }
}
