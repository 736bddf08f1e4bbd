// What a player can do, for tests that play generated games.
import ./catalogue { Ware }
import ./game { Game }
import ./island { Stretch }
import ./rods { Rod }

// A rod that's drawn at random is seldom one that can be used, so `send` takes the shortest.
pub type Move =
  | send(Stretch)
  | send_with(Stretch, Rod)
  | help(Stretch)
  | release(Stretch)
  | recall(Stretch)
  | draw(Stretch)
  | buy(Ware)
  | wait(u16)

pub fn play(edit game: Game, move: Move) {
  match move {
    :send(stretch) => _ = game.firm.send(stretch, game.firm.outfit.rod)
    :send_with(stretch, rod) => _ = game.firm.send(stretch, rod)
    :help(stretch) => _ = game.firm.add_helper(stretch)
    :release(stretch) => game.firm.release_helper(stretch)
    :recall(stretch) => game.firm.recall(stretch)
    :draw(stretch) => _ = game.firm.draw(stretch)
    :buy(ware) => _ = game.firm.buy(ware)
    :wait(milliseconds) => _ = game.run_until(game.clock + Int(milliseconds))
  }
}
