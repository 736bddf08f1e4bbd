// A few words on what a survey is likely to bring.
import ../rules/money { penny }
import ../rules/outlook { outlook }
import ../rules/plot { Plot }
import ../rules/rods { Rod }
import ../words

const already_longer = "Already longer than the graph suggested."

// What the panel says, if the graph gives any idea. A guess comes after `opening`.
pub fn prospect(plot: Plot, rod: Rod, pace: Int, opening: Str) -> Text? {
  match try outlook(plot, rod) {
    :guess(pay, steps_left) => "{opening} {pay_and_time(pay, steps_left, pace)}."
    :outrun(least_pay) if least_pay < penny => already_longer
    :outrun(least_pay) => "{already_longer} It will pay at least {words.rough_money(least_pay)}."
  }
}

pub fn pay_and_time(pay: Int, steps: Int, pace: Int) -> Text {
  "{words.rough_money(pay)} in {words.walking_time(steps, pace)}"
}
