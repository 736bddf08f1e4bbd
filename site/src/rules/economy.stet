// Why no way of spending leads to a dead end.
import ./almanac
import ./firm { Firm }
import ./island { Stretch }

// Once its shortest rod has been all the way round, any firm at all can afford the next one.
pub proof fn next_rod_is_affordable(firm: Firm) {
  require firm.outfit.rod != :foot
  require every i, plot in firm.plots {
    plot.account.old_chart.inches() == almanac.lengths(:league)[i]
      and plot.account.record >= almanac.lengths(firm.outfit.rod)[i]
  }

  claim firm.can_buy(:rod)
}
