import ../rules/firms { firm_with, survey_all }

test "the contract ends when the foot rod has been all the way round" {
  set_time_limit(180s)
  var firm = firm_with(:foot)
  expect latest_letter(firm).starts_with("We have bought up every rod")
  survey_all(edit firm)
  expect latest_letter(firm).contains("made 462.34 mi of a 57-mile island, for £26,761.")
}
