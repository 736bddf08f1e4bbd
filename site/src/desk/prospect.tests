import json
import test_tabs { css, wait }
import ../helpers { figure, open_firm }
import ../rules/account { Account }
import ../rules/firm { Firm }
import ../rules/firms { after_steps, complete, firm_back_at_marbles }
import ../rules/forecast { forecast }
import ../rules/island { Stretch }
import ../rules/plot { effort_per_step }
import ../rules/survey { Report }
import ../rules/units { mile }

const outrun = "Already longer than the graph suggested."

// A firm with a half-mile rod, and the pace that it began with. It has been to these stretches and
// the first two with the mile rod.
fn young_firm(also: [Stretch]) -> Firm {
  var firm = Firm()
  for stretch in [Stretch.teeth, :gannet] + also { complete(edit firm, stretch, :mile) }
  if not firm.buy(:rod) { panic("the next rod is too dear") }
  firm
}

test "a survey that's within its graph's guess gives the time that's left" with test_tabs {
  set_time_limit(120s)
  firm = firm_back_at_marbles()
  expect firm.plot(:marbles).account.record == 326_324 and firm.outfit.kit.pace == 120
  tab = open_firm(after_steps(firm, :marbles, :fathom, 4000), at: :marbles)
  expect figure(tab, ".tally") == "4,000 steps × 6 ft = 4.55 mi so far"
  expect figure(tab, "#outlook") == "Expect about £22 in 7 min."
}

test "the step that outruns the graph swaps the time for the least pay" with test_tabs {
  set_time_limit(120s)
  tab = open_firm(after_steps(firm_back_at_marbles(), :marbles, :fathom, 4838), at: :marbles)
  expect figure(tab, "#row-marbles small") == "Mr Pym, step 4,838"
  expect figure(tab, "#outlook") == "Expect about £22 in 1 sec."
  wait(500ms)
  expect figure(tab, "#row-marbles small") == "Mr Pym, step 4,839"
  expect figure(tab, "#outlook") == "{outrun} It will pay at least £23."
}

test "a recalled survey keeps its least pay, but only for its own rod" with test_tabs {
  set_time_limit(120s)
  firm = firm_back_at_marbles()
  tab = open_firm(after_steps(firm, :marbles, :fathom, 8010), at: :marbles)
  expect figure(tab, ".tally") == "8,010 steps × 6 ft = 9.10 mi so far"
  expect figure(tab, "#outlook") == "{outrun} It will pay at least £260."
  expect figure(tab, "#purse") == words.money(firm.purse)
  tab.click("Recall")
  expect tab.is_enabled("Carry on")
  expect figure(tab, "#advice") == "{outrun} It will pay at least £260."
  tab.reload()
  wait(1s)
  tab.click("Giant's Marbles")
  expect figure(tab, "#row-marbles small") == "Called off, step 8,010"
  expect figure(tab, "#advice") == "{outrun} It will pay at least £260."
  tab.type("Rod", "perch rod")
  expect figure(tab, "#advice") == "The graph suggests about £17 in 14 min."
  tab.type("Rod", "fathom rod")
  expect figure(tab, "#advice") == "{outrun} It will pay at least £260."
}

test "the least pay at the last step lacks only the final gap" with test_tabs {
  set_time_limit(120s)
  tab = open_firm(after_steps(firm_back_at_marbles(), :marbles, :fathom, 12_844), at: :marbles)
  expect figure(tab, "#row-marbles small") == "Mr Pym, step 12,844"
  expect figure(tab, "#outlook") == "{outrun} It will pay at least £623."
  wait(1s)
  expect tab.texts(css("#report dd"))[1] == "+ 5 ft 5 in"
  expect figure(tab, "#report dd.pay") == "£623 8s 11¼d"
}

test "the least pay grows with each step" with test_tabs {
  tab = open_firm(after_steps(young_firm([:loch]), :loch, :half_mile, 15), at: :loch)
  expect figure(tab, "#outlook") == "Expect about £16 in 1 sec."
  wait(750ms)
  expect figure(tab, "#row-loch small") == "Mr Pym, step 16"
  expect figure(tab, "#outlook") == "{outrun} It will pay at least £40."
  wait(1250ms)
  expect figure(tab, "#row-loch small") == "Mr Pym, step 18"
  expect figure(tab, "#outlook") == "{outrun} It will pay at least £106."
  wait(1s)
  expect figure(tab, "#report dd.pay") == "£138 2¼d"
}

test "a survey that has outrun its graph but not the record promises nothing" with test_tabs {
  var firm = young_firm([])
  complete(edit firm, :wreckers, :half_mile)
  expect firm.plot(:wreckers).account.record == 735_968
  tab = open_firm(after_steps(firm, :wreckers, :mile, 10), at: :wreckers)
  expect figure(tab, "#row-wreckers small") == "Mr Pym, step 10"
  expect figure(tab, "#outlook") == outrun
  wait(750ms)
  expect figure(tab, "#row-wreckers small") == "Mr Pym, step 11"
  expect figure(tab, "#outlook") == outrun
  wait(1s)
  expect figure(tab, "#report dd.pay") == "£0"
}

test "a stretch with only the old chart's point has no guess to outrun" with test_tabs {
  // Nine miles is well past the old chart's 6.54.
  tab = open_firm(after_steps(Firm(), :teeth, :mile, 9), at: :teeth)
  expect figure(tab, ".tally") == "9 steps × 1 mi = 9.00 mi so far"
  expect tab.count(css("#outlook")) == 0
  tab.click("Recall")
  expect figure(tab, "#advice") == "One survey will show which way the graph goes."
}

// The words after four miles of steps, where the graph is flat and so many inches short of that.
fn words_when_over_by(inches: Int) -> Text? {
  length = 4 * mile - inches
  var account = Account(Report { rod: :league, steps: 1, gap: length - 3 * mile })
  _ = account.file(Report { rod: :mile, steps: u32(length / mile), gap: length % mile })
  var plot = Plot(:teeth)
  plot.begin(:half_mile, :pym)
  _ = plot.work(8 * effort_per_step)

  // No real shore gives such a graph, so it's put into a saved copy.
  saved = json.encode(plot).replace(json.encode(plot.account), json.encode(account))
  prospect(json.decode<Plot>(saved), :half_mile, 90, "About")
}

test "a tie with the graph keeps its guess, and a sum is given from a penny up" {
  expect words_when_over_by(0) == "About 0 pence in 1 sec."
  expect words_when_over_by(1) == outrun and words_when_over_by(3) == outrun
  expect words_when_over_by(4) == "{outrun} It will pay at least 1 penny."
  expect words_when_over_by(959) == "{outrun} It will pay at least 19 shillings."
  expect words_when_over_by(960) == "{outrun} It will pay at least £1."
}

// The shorter rods take too many steps to read the words at each one.
type QuickRod = Rod where it != :league and it.inches >= Rod.bolt.inches

test "the words are true at every step, on any shore and with rods in any order" (
  stretch: Stretch,
  rods: List<QuickRod>,
) {
  var plot = Plot(stretch)
  for rod in rods {
    if not plot.account.has_used(rod) { read_each_step(edit plot, rod) }
  }
}

// Makes a whole survey, and holds what's said at each step against the graph and the final pay.
fn read_each_step(edit plot: Plot, rod: Rod) {
  graph = forecast(plot.account, rod)
  record = plot.account.record
  var inches = 0, most_promised = 0
  plot.begin(rod, :pym)
  loop {
    said = prospect(plot, rod, 90, "About")
    match graph {
      none => expect said is none
      some(guess) if inches <= guess.inches => {
        time = words.walking_time((guess.inches - inches) / rod.inches, 90)
        expect said == "About {words.rough_money(guess.pay)} in {time}."
      }
      some(_) if inches - record < 4 => expect said == outrun
      some(_) => {
        expect said == "{outrun} It will pay at least {words.rough_money(inches - record)}."
        most_promised = max(most_promised, inches - record)
      }
    }

    if plot.work(effort_per_step) is some(entry) {
      expect entry.pay >= most_promised
      return
    }

    inches += rod.inches
  }
}
