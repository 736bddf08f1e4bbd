import ../rules/firms { complete, firm_with }
import ../rules/island { Stretch }

test "the contract ends when the foot rod has been all the way round" {
  set_time_limit(180s)
  var firm = firm_with(:foot)
  expect latest_letter(firm).starts_with("We have bought up every rod")
  for stretch in Stretch.all {
    expect not firm.is_contract_finished() and not latest_letter(firm).starts_with("It is over.")
    complete(edit firm, stretch, :foot)
  }

  expect latest_letter(firm).contains("made 462.34 mi of a 57-mile island, for £26,761.")
}
