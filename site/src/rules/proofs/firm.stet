part of firm

proof fn one_fewer_idle(was: Firm, now: Firm, sent: Surveyor) {
  require was.is_idle(sent)
  require every who: Surveyor { now.is_idle(who) == (was.is_idle(who) and who != sent) }

  claim now.idle_surveyors().size == was.idle_surveyors().size - 1

  idle_among(was, now, sent, Surveyor.all)
  prove Surveyor.all.count(who => who == sent) == 1
}

proof fn idle_among(was: Firm, now: Firm, sent: Surveyor, people: [Surveyor]) {
  require was.is_idle(sent)
  require every who: Surveyor { now.is_idle(who) == (was.is_idle(who) and who != sent) }

  claim people.count(who => now.is_idle(who)) + people.count(who => who == sent)
    == people.count(who => was.is_idle(who))

  if people.size > 0 { idle_among(was, now, sent, people[1..]) }
}
