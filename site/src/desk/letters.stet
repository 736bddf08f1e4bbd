// The Admiralty's letters, which teach the game at first and then follow the coast's growth.
import ../rules/firm { Firm }
import ../rules/units { mile }
import ../words

table letter_at(miles: Int) -> Str {
  0..=56    => "We shall pay for any coast that our old chart has missed. Send Mr Pym to The Teeth."
  57..=65   => "Payment enclosed. We pay for each mile only once, so try another shore or a shorter rod."
  66..=74   => "We note that the island has grown. Study your graphs, and don't dawdle on beaches."
  75..=85   => "We had budgeted for sixty miles. Pray confirm that you are measuring the same island."
  86..=99   => "Our inspector finds the island the same size as ever, yet cannot fault your sums."
  100..=116 => "One hundred miles. The First Lord asks when the figure may be expected to settle."
  117..=144 => "The Royal Society says the figure will never settle. We have asked another society."
  145..=167 => "We are informed that your people are now going round individual boulders."
  168..=194 => "Counsel has read the contract, and finds nothing in it about the length of the rod."
  195..=229 => "We have sold a frigate. Please do not go into any more coves."
  230..=294 => "Parliament wishes to know how the island came to be longer than the road to York."
  295..=349 => "Is a rock pool coast? Counsel fears that it is."
  350..=419 => "We have bought up every rod in London that is shorter than a foot, and burned them."
  else      => "The Navy now consists of one rowing boat and your invoices."
}

pub fn latest_letter(firm: Firm) -> Text {
  if not firm.is_contract_finished() { return letter_at(firm.coast() / mile) }
  (coast, pay) = (words.miles(firm.coast()), words.pounds(firm.earned()))
  "It is over. You have made {coast} of a 57-mile island, for {pay}. Nobody is to mention inches."
}
