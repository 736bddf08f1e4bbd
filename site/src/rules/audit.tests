import ./firm { Firm }
import ./firms { complete, firm_that_drew, firm_with }
import ./moves { Move, play }
import ./rods { Rod }
import ./saves { save_before_drawing, save_before_parties }

const busy = Game { firm: firm_with(:furlong) }

test "whatever has been played, its save is read back as it was" (is_new: Bool, moves: List<Move>) {
  var game = if is_new { Game { firm: Firm() } } else { busy }
  for move in moves {
    play(edit game, move)
    expect read_game(json.encode(game)) == game
  }
}

fn walk_of(stretch: Stretch, rod: Rod, steps: Int) -> Walk {
  var walk = Walk(stretch.shore(), rod)
  for _ in 0..steps { _ = walk.step(stretch.shore()) }
  walk
}

// Giant's Marbles has room for 31,846 steps of the yard rod.
test "a long survey is believed at its own count of steps, and at no other" {
  steps = each(0, 1, 9999, 10_000, 10_001, 20_000, 29_999, 31_846)
  walk = walk_of(:marbles, :yard, steps)
  expect steps_lead_to_peg(:marbles, walk) and not steps_lead_to_peg(:loch, walk)
  for forged in [0, steps - 1, steps + 1, steps + 10_000, 40_000, 4_294_967_295] {
    if forged < 0 or forged == steps { continue }
    text = json.encode(walk).replace(`"steps":` + "{steps}", `"steps":` + "{forged}")
    expect not steps_lead_to_peg(:marbles, json.decode<Walk>(text))
  }
}

// The Teeth have been measured with the mile rod, and Loch Dreich has had three steps of it.
fn early_save() -> Text {
  var firm = Firm()
  if not firm.send(:teeth, :mile) { panic("nobody was sent") }
  _ = firm.work(7000)
  if not firm.send(:loch, :mile) { panic("nobody was sent") }
  _ = firm.work(2000)
  json.encode(Game { firm })
}

// The money still adds up after these edits, so it's only the audit that can refuse them.
fn expect_refused(edits: [(Str, Str)]) {
  var text = early_save()
  expect read_game(text) is not none
  for (honest, forged) in edits {
    expect text.contains(honest)
    text = text.replace(honest, forged)
  }

  expect json.try_decode<Game>(text) is not none and read_game(text) is none
}

test "a report that's been lengthened by an inch is refused" {
  expect_refused([(`"gap":58136`, `"gap":58137`), (`:628376`, `:628377`), (`:214006`, `:214007`)])
}

test "an old chart that's been shortened by an inch is refused" {
  expect_refused([(`"gap":161039`, `"gap":161038`), (`:351119`, `:351118`)])
}

test "a peg that's been moved is refused" {
  peg = walk_of(:loch, :mile, 3).peg
  expect_refused([(json.encode(peg), json.encode(walk_of(:loch, :mile, 2).peg))])
  expect_refused([("{peg.point.x}", "{peg.point.x + 1.0}")])
  expect_refused([("{peg.mark}", "{peg.mark - 1}")])
}

// The Teeth have room for 9 steps of the mile rod, which is the only one that this firm owns.
test "a save is refused if it has drawn for steps that none of its rods could take" {
  var firm = Firm()
  expect firm.send(:teeth, :mile) and firm.work(6000).is_empty() and firm.draw(:teeth)
  text = json.encode(Game { firm })
  expect read_game(text) is not none and text.contains(`"drawn":155870`)
  inches = each(9 * 63_360 + 1, 9 * 63_360 - 1, 10 * 63_360, 19 * 31_680)
  forged = text.replace(":155870", ":{inches - 414_370}")
  expect json.try_decode<Game>(forged) is not none and read_game(forged) is none

  // Nor can the purse keep a sum that the account has forgotten.
  expect read_game(text.replace(`"drawn":155870`, `"drawn":0`)) is none
}

test "what was drawn on a survey that's been given up is read back" {
  var game = Game { firm: firm_that_drew() }
  expect game.firm.send(:teeth, :mile)
  _ = game.run_until(each(0, 6000, 60_000))
  expect game.firm.drawn() > 0 and read_game(json.encode(game)) == game
}

expect read_game("") is none and read_game(`{}`) is none

test "a game from before there were parties loads, with whoever is out leading a party of one" {
  game = read_game(save_before_parties) else panic("it was refused")
  expect game.firm.plot(:loch).party() == [:pym] and game.firm.plot(:gannet).party() == [:anning]
  expect game.firm.plot(:stair).party().is_empty() and game.firm.purse == 338_999

  // The same orders, given today.
  var firm = Firm()
  for stretch in [Stretch.teeth, :wreckers] { complete(edit firm, stretch, :mile) }
  expect firm.buy(:surveyor) and firm.send(:stair, :mile) and firm.work(2500).is_empty()
  firm.recall(:stair)
  expect firm.send(:loch, :mile) and firm.work(1000).is_empty()
  expect firm.send(:gannet, :mile) and firm.work(1500).is_empty()
  expect game.firm == firm
}

test "a game from before pay could be drawn loads with nothing drawn" {
  var game = read_game(save_before_drawing) else panic("it was refused")
  expect game.firm.purse == 4_473_703 and game.firm.drawn() == 0
  expect game.firm.draw(:wreckers) and game.firm.drawn() == 604_800 * 12 - 6_582_193
  expect read_game(json.encode(game)) == game
}

test "a save is refused if someone is in two parties, twice in one, or unhired" {
  var firm = copy busy.firm
  expect firm.send(:teeth, :furlong) and firm.add_helper(:teeth) and firm.send(:loch, :furlong)
  (text, honest) = (json.encode(Game { firm }), `["pym","anning"]`)
  expect text.contains(honest) and read_game(text.replace(honest, `["pym","fry"]`)) is not none
  forged = each(
    `["pym","okoro"]`,
    `["okoro","anning"]`,
    `["pym","pym"]`,
    `["pym","anning","anning"]`,
    `["pym","lal"]`,
    `["lal","anning"]`,
  )

  expect read_game(text.replace(honest, forged)) is none
}
