// The game that's being played, and the orders that the page can give it.
import ./rules/catalogue { Ware }
import ./rules/game { Game }
import ./rules/island { Stretch }
import ./rules/rods { Rod }

// After time away there may be millions of steps to work through, so they're spread over frames.
const steps_per_frame = 6000

var game = Game { clock: now() }

pub live firm = @game.firm
pub live is_clerk_on_duty = @game.is_clerk_on_duty
pub var selected = Stretch.teeth

fn now() -> SafeInt {
  SafeInt.of(Clock.now().ms()) else panic("the clock is out of range")
}

task keep_time {
  loop {
    _ = await Window.next_frame()
    _ = @game.run_until(now(), most_steps: steps_per_frame)
  }
}

pub fn select(stretch: Stretch) { @selected = stretch }

pub fn send(stretch: Stretch, rod: Rod) -> Bool { @game.firm.send(stretch, rod) }

pub fn recall(stretch: Stretch) { @game.firm.recall(stretch) }

pub fn buy(ware: Ware) { _ = @game.firm.buy(ware) }

pub fn set_clerk_on_duty(is_on_duty: Bool) { @game.is_clerk_on_duty = is_on_duty }
