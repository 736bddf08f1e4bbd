// The Admiralty's account for one stretch of shore: what's been reported, and what's been paid.
import json { Json }
import ./rods { Rod }
import ./survey { Report }

pub data Entry { report: Report, pay: Size }
pub Entry is Json

pub type Account {
  pub readonly old_chart: Report,  // What the Admiralty knew before the contract.
  pub readonly entries: List<Entry>,
  pub readonly record: Int,
  // What's been paid ahead, for inches beyond the record. It's kept here and not with the survey,
  // so that pulling up the pegs can't have those inches paid for again.
  pub readonly drawn: Size = 0,
}
  // No inch is paid for twice, and no new inch goes unpaid.
  claim @entries.sum(entry => entry.pay) == @record - @old_chart.inches()
  // The record is the longest length that has really been reported.
  claim @old_chart.inches() <= @record
  claim every entry in @entries { entry.report.inches() <= @record }
  claim @record == @old_chart.inches() or any entry in @entries { entry.report.inches() == @record }

pub Account is Json

pub fn Account.new(old_chart: Report) -> Account {
  Account { old_chart, entries: [], record: old_chart.inches() }
}

// The length that has been paid for, whether or not it's been reported.
pub fn Account.paid_length(self) -> Int { @record + @drawn }

// All that the Admiralty has paid here, including what's been drawn ahead.
pub fn Account.earned(self) -> Int { @paid_length() - @old_chart.inches() }

pub fn Account.draw(edit self, sum: Size) { @drawn += sum }

// Enters a survey, and pays a farthing for each inch by which it beats the record. What's been
// drawn is set against that pay, so the account earns only the rest.
pub fn Account.file(edit self, report: Report) -> Entry {
  claim result.pay == max(0, report.inches() - old @record)
  claim result.report == report and @entries == old @entries + [result]
  claim @record == old @record + result.pay and @old_chart == old @old_chart
  claim @paid_length() == max(old @paid_length(), report.inches())
  claim @earned() - old @earned() == max(0, result.pay - old @drawn)

  entry = Entry { report, pay: max(0, report.inches() - @record) }
  @entries.push(entry)
  @record += entry.pay
  @drawn = max(0, @drawn - entry.pay)
  entry
}

pub fn Account.has_used(self, rod: Rod) -> Bool {
  rod == @old_chart.rod or @entries.any(entry => entry.report.rod == rod)
}

// Every measurement, from the longest rod's to the shortest's.
pub fn Account.reports(self) -> List<Report> {
  var reports = @entries.map(entry => entry.report)
  reports.push(@old_chart)
  reports.sort_by(report => Int(report.rod))
  reports
}
