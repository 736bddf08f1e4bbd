// A few words on what a survey is likely to bring.
import ../rules/outlook { outlook }
import ../rules/plot { Plot }
import ../rules/rods { Rod }
import ../words

// What the panel says, if the graph gives any idea. A guess comes after `opening`.
pub fn prospect(plot: Plot, rod: Rod, pace: Int, opening: Str) -> Text? {
  match try outlook(plot, rod) {
    :guess(pay, steps_left) => "{opening} {pay_and_time(pay, steps_left, pace)}."
  }
}

pub fn pay_and_time(pay: Int, steps: Int, pace: Int) -> Text {
  "{words.rough_money(pay)} in {words.walking_time(steps, pace)}"
}
