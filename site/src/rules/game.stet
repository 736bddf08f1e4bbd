// A firm, and the time up to which it has worked. What happens depends only on the orders and when
// they were given, so an hour away from the page comes to the same as an hour of watching it.
import json { Json }
import ./clerk
import ./firm { Firm, Payment }

pub data Game {
  firm: Firm,
  clock: SafeInt = 0,  // In milliseconds since 1970.
  is_clerk_on_duty: Bool = true,
}

pub Game is Json

// The clerk looks up from his desk at each whole second.
const clerk_interval = 1000

// Works toward `now`. To keep the page lively it stops short after about `most_steps` steps.
pub fn Game.run_until(edit self, now: SafeInt, most_steps: Int = Int.max_value()) -> List<Payment> {
  var payments = List<Payment>(), steps = 0

  // If the device's clock is set back, work carries on from the new time.
  @clock = min(@clock, now)
  while @clock < now and steps < most_steps {
    next_look = @clock.round_down(clerk_interval) + clerk_interval
    milliseconds = min(now, next_look) - @clock
    steps += @firm.steps_a_minute() * milliseconds / 60_000
    payments.append(@firm.work(u32(milliseconds)))
    @clock += milliseconds
    if @clock < next_look { break }

    if @firm.outfit.has_clerk and @is_clerk_on_duty { clerk.assign_idle(edit @firm) }
    if @firm.steps_a_minute() == 0 { @clock = now }
  }

  payments
}
