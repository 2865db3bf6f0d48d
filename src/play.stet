// Runs a game from dusk to dawn.
import ./apollo
import ./chart
import ./dawn
import ./hermes { Hermes }
import ./night { Night }
import ./route { last_hour }
import ./terrain
import ./words

pub fn run(seed: u64) {
  var game = Night(terrain.generate(seed)), thief = Hermes(seed)
  for line in chart.draw(game.land, :wide) { Console.print(line) }
  while not game.is_dawn() {
    Console.print("\n== Hour {game.trail.hour + 1} of {last_hour} ==")
    game.pass_hour(thief.choose_order(game.land, game.trail))
    Console.print(words.latest_hour(game.trail))
    if game.notes.may_look() {
      clue = game.look(apollo.choose_path(game.notes))
      Console.print("Apollo inspects {words.clue(clue)}.")
      Console.print(words.suspicion(game.notes))
    }
  }

  Console.print("\n== Dawn ==")
  Console.print(dawn.report(game, searched: apollo.choose_cave(game.notes)))
}
