// All about the selected stretch: its record, the survey that's under way, and the next one.
import ../lore
import ../office
import ../rules/account { Entry }
import ../rules/plot { Job, Plot }
import ../rules/rods { Rod }
import ../selection
import ../words
import ./drawing { Drawing }
import ./graph { Graph }
import ./orders
import ./party { Borrowing, Party }
import ./prospect { prospect }

pub view Panel() {
  live plot = office.firm.plot(selection.stretch)

  <section class="panel" aria-label="Selected stretch" tabindex="-1">
    <hgroup>
      <h2>{selection.stretch.title}</h2>
      <p>{lore.pilot_note(selection.stretch)}</p>
    </hgroup>
    <Graph account={@plot.account}/>
    if @plot.job is some(job) and job.party.first() is some(leader) {
      <UnderWay plot={@plot} job={job} who={leader.title}/>
    } else {
      // The choice of rod starts over when there's reason to think again.
      <NextSurvey key={"{selection.stretch.name} {office.firm.outfit.rod.name}"} plot={@plot}/>
    }
    if @plot.account.entries.last() is some(entry) {
      <LatestReport entry={entry} record={@plot.account.record}/>
    } else {
      <p class="hint">
        "The old chart gives {words.miles(@plot.account.record)}, by a rod three miles long. "
        "You're paid for every inch beyond that."
      </p>
    }
  </section>
}

view UnderWay(plot: Plot, job: Job, who: Str) {
  live rod = job.walk.rod
  live steps = Int(job.walk.steps)

  <div class="work" id="under-way">
    <h3>"{who}, with the {@rod.title} rod"</h3>
    <progress aria-label="Shore covered" value={job.progress()} max="1"></progress>
    <p class="tally">
      "{@steps.with_noun("step")} × {@rod.short_title} = {words.miles(@steps * @rod.inches)} so far"
    </p>
    if prospect(plot, @rod, office.firm.party_pace(plot.stretch), "Expect about") is some(outlook) {
      <p class="hint" id="outlook">{outlook}</p>
    }
    <Drawing plot={plot} rod={@rod}/>
    <div class="row">
      <button class="small" on.click={orders.visit(plot.stretch)}>"Watch"</button>
      <button class="small" on.click={orders.recall(plot.stretch)}>"Recall"</button>
    </div>
    <Party plot={plot}/>
  </div>
}

view NextSurvey(plot: Plot) {
  var choice: Rod? = none
  live outfit = office.firm.outfit
  live rod = @choice else orders.usual_rod(plot, @outfit.rod)
  live obstacle = office.firm.obstacle(plot.stretch, @rod)

  <form class="work" on.submit={orders.send(plot.stretch, @rod)}>
    <div class="order">
      <select aria-label="Rod" value={@rod} on.change={@choice = value}>
        for owned in Rod.all.reversed() if owned != :league and @outfit.has_rod(owned) {
          <option value={owned.name}>
            "{owned.title} rod{if plot.account.has_used(owned) { " ✓" } else { "" }}"
          </option>
        }
      </select>
      <button class="primary" disabled={@obstacle is not none}>
        if plot.job?.walk.rod == @rod { "Carry on" } else { "Survey it" }
      </button>
    </div>
    <p id="advice">{advice(plot, @rod, @outfit.kit.pace)}</p>
    if plot.job is some(job) and job.walk.rod != @rod {
      <p class="warning" id="caution">
        "This pulls up the pegs of the unfinished {job.walk.rod.title} survey."
      </p>
    }
    <Drawing plot={plot} rod={@rod}/>
    if @obstacle is none { <Borrowing stretch={plot.stretch}/> }
    if @obstacle is some(:nobody_to_send) {
      <p class="hint">"Everyone is out. Wait, recall someone or hire another."</p>
    }
  </form>
}

fn advice(plot: Plot, rod: Rod, pace: Int) -> Text {
  if plot.account.has_used(rod) { return "This rod has found all that it can here." }
  prospect(plot, rod, pace, "The graph suggests about")
    else "One survey will show which way the graph goes."
}

// The arithmetic of a report, set out as a clerk would.
view LatestReport(entry: Entry, record: Int) {
  live report = entry.report

  <div class="report">
    <h3>"Latest report"</h3>
    <dl id="report">
      <dt>"{Int(@report.steps).with_noun("step")} × {@report.rod.short_title}"</dt>
      <dd>{words.exact_length(@report.inches() - @report.gap)}</dd>
      <dt>"Final gap"</dt>
      <dd>"+ {words.exact_length(@report.gap)}"</dd>
      <dt class="total">"Length"</dt>
      <dd class="total">{words.exact_length(@report.inches())}</dd>
      <dt>"Record before"</dt>
      <dd>"− {words.exact_length(record - entry.pay)}"</dd>
      <dt class="total">"New coast"</dt>
      <dd class="total">
        if entry.pay > 0 { {words.exact_length(entry.pay)} } else { "none" }
      </dd>
      <dt class="pay">"Paid"</dt>
      <dd class="pay">{words.money(entry.pay)}</dd>
    </dl>
  </div>
}
