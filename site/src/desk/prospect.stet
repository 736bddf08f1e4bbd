// A few words on what a survey is likely to bring.
import ../rules/forecast { forecast }
import ../rules/plot { Plot }
import ../rules/rods { Rod }
import ../words

// The pay and the time still to go, if the graph gives any idea of them.
pub fn prospect(plot: Plot, rod: Rod, pace: Int) -> Text? {
  guess = try forecast(plot.account, rod)
  taken = if plot.job is some(job) and job.walk.rod == rod { Int(job.walk.steps) } else { 0 }
  "{words.rough_money(guess.pay)} in {words.walking_time(max(0, guess.steps - taken), pace)}"
}
