// Every report that the firm has made, with its arithmetic.
import fields
import extra/data_table
import widgets/dialog
import ../office
import ../rules/account { Entry }
import ../rules/island { Stretch }
import ../words

// Lengths and pay are kept as numbers, so that they sort as numbers.
data Line { stretch: Text, rod: Int, rod_name: Text, steps: Int, gap: Int, length: Int, pay: Int }
Line is fields.Fields

fn line(stretch: Stretch, entry: Entry) -> Line {
  report = entry.report
  Line {
    stretch: stretch.title,
    rod: report.rod.inches,
    rod_name: report.rod.short_title,
    steps: report.steps,
    gap: report.gap,
    length: report.inches(),
    pay: entry.pay,
  }
}

fn written(line: Line, field: Str) -> Text {
  match field {
    "rod" => line.rod_name
    "steps" => line.steps.with_commas()
    "gap" => words.exact_length(line.gap)
    "length" => words.exact_length(line.length)
    "pay" => words.money(line.pay)
    else => line.stretch
  }
}

pub view FieldBook(on.close) {
  live lines =
    office.firm.plots.flat_map(plot => plot.account.entries.map(it => line(plot.stretch, it)))
  live columns = [
    data_table.column("stretch", "Stretch", width: 150),
    data_table.column("rod", "Rod", width: 80, numeric: true),
    data_table.column("steps", "Whole steps", width: 125, numeric: true),
    data_table.column("gap", "Final gap", width: 130, numeric: true),
    data_table.column("length", "Length", width: 180, numeric: true),
    data_table.column("pay", "Paid", width: 145, numeric: true),
  ]
  live book = data_table.table(@lines, it => "{it.stretch} {it.rod}", @columns, is_paged: false)

  <dialog.Dialog class="field-book" aria-label="Field book" on.close={on.close()}>
    <header>
      <h2>"Field book"</h2>
      <button on.click={on.close()}>"Close"</button>
    </header>
    <p>
      "A length is the whole steps times the rod, plus the final gap. "
      "The Admiralty pays a farthing for each inch over the stretch's record."
    </p>
    <data_table.Table
      table={@book}
      label="Reports"
      empty="No survey has been finished yet."
      class="reports"
    >
      view cell(row, field) { {written(row, field)} }
    </data_table.Table>
    <p id="book-total">
      "Earned {words.money(office.firm.earned())}, and spent {words.money(office.firm.spent)}."
    </p>
  </dialog.Dialog>
}
