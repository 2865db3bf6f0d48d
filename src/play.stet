// Runs a game from dusk to dawn. The computer plays whichever parts the player doesn't.
import io
import ./apollo
import ./chart
import ./dawn
import ./guide
import ./hermes { Hermes }
import ./night { Night }
import ./prompts
import ./route { last_hour }
import ./terrain
import ./words

pub type Role = hermes | watch

pub fn run(edit input: io.Reader, role: Role, seed: u64) {
  var game = Night(terrain.generate(seed)), thief = Hermes(seed)
  match role {
    :hermes => Console.print(guide.hermes_commands)
    :watch => Console.print(chart.draw(game.land, :wide).join("\n"))
  }

  while not game.is_dawn() {
    Console.print("\n== Hour {game.trail.hour + 1} of {last_hour} ==")

    // A herd that's under way or hidden can only wait, so the player isn't asked.
    order = if role == :hermes and game.trail.stage() == :ready {
      prompts.ask_order(edit input, game)
    } else {
      thief.choose_order(game.land, game.trail)
    }

    // allow(slow-guard): the order is checked again only ten times in a game.
    game.pass_hour(order)
    Console.print(words.latest_hour(game.trail))
    if game.notes.may_look() {
      clue = game.look(apollo.choose_path(game.notes))
      Console.print("Apollo inspects {words.clue(clue)}.")
      Console.print(words.suspicion(game.notes))
    }
  }

  Console.print("\n== Dawn ==")
  Console.print(dawn.report(game, searched: apollo.choose_cave(game.notes)))
}
