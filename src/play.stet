// Runs a game from dusk to dawn. The computer plays whichever parts the player doesn't.
import io
import ./apollo
import ./chart
import ./command { Role }
import ./dawn
import ./guide
import ./hermes { Hermes }
import ./night { Night }
import ./prompts
import ./route { last_hour }
import ./terrain { Land }
import ./words

pub fn run(edit input: io.Reader, role: Role, land: Land, opponent: Hermes) {
  // The computer's Apollo chooses each look, and his search, from his notebook alone.
  claim before Night.look(game, path) {
    role == :apollo or last apollo.choose_path(game.notes) returned path
  }

  claim before dawn.report(game, searched) {
    role == :apollo or last apollo.choose_cave(game.notes) returned searched
  }

  // He takes every look that he's due, so that not even the hour of one depends on the trail.
  claim before Night.pass_hour(game, _) { not game.notes.may_look() }
  claim before dawn.report(game, _) { game.is_dawn() and not game.notes.may_look() }

  var game = Night(land), thief = copy opponent
  Console.print(match role {
    :hermes => guide.hermes_commands
    :apollo => guide.apollo_commands
    :watch => chart.draw(land, :wide).join("\n")
  })

  while not game.is_dawn() {
    invariant not game.notes.may_look()

    Console.print("\n== Hour {game.trail.hour + 1} of {last_hour} ==")
    hermes_turn(edit input, role, edit game, edit thief)
    if game.notes.may_look() { apollo_turn(edit input, role, edit game) }
  }

  Console.print("\n== Dawn ==")
  searched = if role == :apollo {
    prompts.ask_cave(edit input, game.notes)
  } else {
    apollo.choose_cave(game.notes)
  }

  Console.print(dawn.report(game, searched))
}

fn hermes_turn(edit input: io.Reader, role: Role, edit game: Night, edit thief: Hermes) {
  proved require not game.is_dawn()

  // A herd that's under way or hidden can only wait, so the player isn't asked.
  order = if role == :hermes and game.trail.stage() == :ready {
    prompts.ask_order(edit input, game)
  } else {
    thief.choose_order(game.land, game.trail)
  }

  // allow(slow-guard): the order is checked again only ten times in a game.
  game.pass_hour(order)
  Console.print(
    if role == :apollo { words.unseen_hour(game.notes) } else { words.latest_hour(game.trail) }
  )
}

fn apollo_turn(edit input: io.Reader, role: Role, edit game: Night) {
  proved require game.notes.may_look()
  claim if succeeds { not game.notes.may_look() }

  path = if role == :apollo {
    prompts.ask_path(edit input, game.notes)
  } else {
    apollo.choose_path(game.notes)
  }

  clue = game.look(path)
  Console.print("Apollo inspects {words.clue(clue)}.")
  Console.print(words.suspicion(game.notes))
}
