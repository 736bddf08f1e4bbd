import ../rules/firms { survey_all }

test "every line and every guess stays on the graph, whichever rod the firm has come to" {
  set_time_limit(120s)
  var firm = Firm()
  while firm.outfit.rod != :foot {
    survey_all(edit firm)
    expect firm.buy(:rod)
    axes = Axes(firm)
    for plot in firm.plots {
      guess = forecast(plot.account, axes.last_rod) else panic("there's no guess")
      for point in axes.line(plot.account) + [axes.place(axes.last_rod, guess.inches)] {
        expect 0.0 <= point.x <= 1.0 and 0.0 <= point.y <= 1.0
      }
    }
  }
}
