// A slow model of parties and of drawing pay, written from the rules as the README gives them.
import json
import ./almanac
import ./audit
import ./catalogue { Surveyor }
import ./firm { Payment }
import ./firms { firm_of_five, off_duty }
import ./game { Game }
import ./island { Stretch }

// The model is of `firm_of_five`.
const staff = [Surveyor.pym, :anning, :okoro, :fry, :lal]
const milliseconds_a_step = 500

// The order in which the clerk begins surveys, going by that firm's graphs.
const by_promise = [
  Stretch.wreckers,
  :teeth,
  :saltings,
  :gannet,
  :stair,
  :loch,
  :rattle,
  :marbles,
  :strand,
  :sands,
]

// `milliseconds` is how long one surveyor would have taken to come this far.
type Shore {
  party: List<Surveyor> = [],
  is_begun: Bool = false,
  is_done: Bool = false,
  milliseconds: Int = 0,
  drawn: Int = 0,
}

type Model { shores: List<Shore>, clock: Int = 0, has_clerk: Bool = false }

fn Model.first_idle(self) -> Surveyor? {
  staff.first_where(who => not @shores.any(shore => shore.party.has(who)))
}

fn Model.bring_someone(edit self, to: Int) -> Bool {
  var who = @first_idle()
  for size in reverse 2..=staff.size {
    for from in 0..@shores.size {
      if who is none and from != to and @shores[from].party.size == size {
        who = @shores[from].party.pop()
      }
    }
  }

  @shores[to].party.push(who else return false)
  @shores[to].is_begun = true
  true
}

fn Model.clerk_looks(edit self) {
  for stretch in by_promise {
    if @first_idle() is not none and not @shores[Int(stretch)].is_begun {
      _ = @bring_someone(Int(stretch))
    }
  }

  for size in 1..staff.size {
    for to in 0..@shores.size {
      if @first_idle() is not none and @shores[to].party.size == size { _ = @bring_someone(to) }
    }
  }
}

fn Model.draw(edit self, stretch: Stretch) -> Bool {
  edit shore = @shores[Int(stretch)]
  inches = shore.milliseconds / milliseconds_a_step * 330 * 12
  earned = inches - almanac.report(stretch, :furlong).inches()
  if shore.is_done or earned - shore.drawn < 4 { return false }
  shore.drawn = earned
  true
}

// Time goes by in tenths of a second.
fn Model.tick(edit self) {
  for stretch in Stretch.all {
    edit shore = @shores[Int(stretch)]
    shore.milliseconds += 100 * shore.party.size
    if shore.milliseconds
        >= (almanac.report(stretch, :half_furlong).steps + 1) * milliseconds_a_step {
      shore.is_done = true
      shore.party.clear()
    }
  }

  @clock += 100
  if @has_clerk and @clock % 1000 == 0 { @clerk_looks() }
}

// With only five, random orders often meet on one stretch.
type Busy = Stretch where it is :teeth | :gannet | :wreckers | :sands | :rattle

type Order =
  | bring(Busy, times: u8)
  | release(Busy)
  | recall(Busy)
  | draw_everywhere
  | switch_clerk
  | wait(u8)
  | reload

fn expect_alike(game: Game, model: Model, payments: [Payment]) {
  for stretch in Stretch.all {
    (plot, shore) = (game.firm.plot(stretch), model.shores[Int(stretch)])
    expect plot.party() == shore.party
    expect (plot.job is not none) == (shore.is_begun and not shore.is_done)
    if plot.job is some(job) {
      expect Int(job.walk.steps) * 60_000 + job.effort == shore.milliseconds * 120
    }

    paid = payments.filter(payment => payment.stretch == stretch)
    expect paid.size == Int(shore.is_done)
    for payment in paid {
      report = almanac.report(stretch, :half_furlong)
      expect payment.entry.report == report
      expect payment.entry.pay == report.inches() - almanac.report(stretch, :furlong).inches()
      expect payment.rest == payment.entry.pay - shore.drawn
    }

    expect plot.account.drawn == (if shore.is_done { 0 } else { shore.drawn })
  }

  expect game.firm.purse - firm_of_five.purse
    == model.shores.sum(shore => shore.drawn) + payments.sum(payment => payment.rest)
}

test "parties agree with the model, watched or not" (orders: List<Order>, is_watched: Bool) {
  set_time_limit(120s)
  var game = off_duty(firm_of_five, 0), payments = List<Payment>()
  var model = Model { shores: Stretch.all.map(_ => Shore {}) }
  for order in orders {
    match order {
      :bring(stretch, times) => for _ in 0..=times % 4 {
        is_brought = game.firm.add_helper(stretch) or game.firm.send(stretch, :half_furlong)
        is_open = not model.shores[Int(stretch)].is_done
        expect is_brought == (is_open and model.bring_someone(Int(stretch)))
      }
      :release(stretch) => {
        game.firm.release_helper(stretch)
        edit party = model.shores[Int(stretch)].party
        if party.size > 1 { _ = party.pop() }
      }
      :recall(stretch) => {
        game.firm.recall(stretch)
        model.shores[Int(stretch)].party.clear()
      }
      :draw_everywhere => for stretch in Stretch.all {
        expect game.firm.draw(stretch) == model.draw(stretch)
      }
      :switch_clerk => {
        game.is_clerk_on_duty = not game.is_clerk_on_duty
        model.has_clerk = not model.has_clerk
      }
      :wait(tenths) => {
        for _ in 0..tenths {
          model.tick()
          if is_watched { payments.append(game.run_until(model.clock)) }
        }

        payments.append(game.run_until(model.clock))
      }
      // The audit walks each survey again alone, and has to come to the same peg.
      :reload => game = audit.read_game(json.encode(game)) else panic("the save was refused")
    }

    expect_alike(game, model, payments)
  }
}
