// Plays one night from dusk to dawn. The computer plays whichever parts the player doesn't.
import io
import ./apollo
import ./chart
import ./command { Role }
import ./contest { Outcome, Round }
import ./dawn
import ./guide
import ./hermes { Hermes }
import ./memory { Memory }
import ./night { Night }
import ./notebook { Notebook }
import ./prompts
import ./route { Order }
import ./terrain { Land }
import ./words

// `opponent` is the computer's Hermes, or none if the player has that part.
pub fn run_night(
  edit input: io.Reader,
  role: Role,
  land: Land,
  memory: Memory,
  opponent: Hermes?,
  round: Round,
) -> Outcome uses Console, Stdin, files.read {
  proved require (opponent is none) == (role == :hermes)

  // The trail can't decide which step is called, or for which role and round. Nor does anything
  // touch the night between steps, to slip Apollo a clue or to move the herd.
  claim before introduce(played, _, told) {
    played == role and told == round and Night.new never called
  }

  claim before hermes_turn(_, played, game, _, told) {
    played == role and told == round and is_as_left(game, land, memory) and is_next_hour(game)
  }

  claim before apollo_turn(_, played, game, told) {
    played == role and told == round and is_as_left(game, land, memory)
  }

  claim before end_night(_, played, game, told) {
    played == role and told == round and is_as_left(game, land, memory)
  }

  // Unless a prompt stops it, the night ends once, and the match gets what the report showed.
  claim if succeeds { end_night.calls.size == 1 and is_as_reported(result) }
  claim fails == (hermes_turn failed _ or apollo_turn failed _ or end_night failed _)

  // A player who is Apollo is shown nothing secret. Only these four steps print: the first has no
  // night to see, and each of the others claims all that it shows him.
  claim never uses Console except [introduce, hermes_turn, apollo_turn, end_night]
  claim never uses Console.line
  claim never uses Stdin except [prompts.ask_order, prompts.ask_path, prompts.ask_cave]

  introduce(role, land, round)
  var game = Night(land, memory), thief = copy opponent
  while not game.is_dawn() {
    // Each time around is one hour, and leaves no look untaken.
    invariant not game.notes.may_look() and game.trail.hour == hermes_turn.calls.size
    invariant is_as_left(game, land, memory) and (thief is none) == (role == :hermes)

    hermes_turn(edit input, role, edit game, edit thief, round)
    if game.notes.may_look() { apollo_turn(edit input, role, edit game, round) }
  }

  end_night(edit input, role, game, round)
}

// The night is just as the latest turn left it, or as it was at dusk if there has been none.
// Apollo's memory is always as it was at dusk, so nothing of tonight's trail reaches it.
spec fn is_as_left(game: Night, land: Land, memory: Memory) -> Bool {
  game.notes.memory == memory
    and if game.notes.hour == 0 {
      game.notes == Notebook(land, memory)
    } else if has_looked_this_hour(game.notes) {
      last apollo_turn(_, _, left) returned _ and game == left
    } else {
      last hermes_turn(_, _, left, _) returned _ and game == left
    }
}

// Apollo sleeps until hour 5, so before then he has no look to take. The claims spell that hour out
// as the player is told it, so that a slip in notebook.first_look_hour can't change them too.
spec fn has_looked_this_hour(notes: Notebook) -> Bool { notes.hour >= 5 and not notes.may_look() }

// The night has been introduced, and Hermes has had one turn for each hour so far.
spec fn is_next_hour(game: Night) -> Bool {
  introduce.calls.size == 1 and game.trail.hour == hermes_turn.calls.size
}

spec fn is_as_reported(outcome: Outcome) -> Bool {
  last dawn.report(game, searched) returned _
    and outcome.trail == game.trail
    and outcome.searched == searched
}

// These texts were printed, in this order, and nothing else was.
spec fn has_printed(texts: [Text]) -> Bool {
  Console.print.calls.size == texts.size
    and every i, text in texts { Console.print.calls[i].args.t == text }
}

// A player is told the commands once. A watcher has no prompt to show the map, so it's drawn here.
fn introduce(role: Role, land: Land, round: Round) {
  match role {
    :watch => Console.print(chart.draw(land, :wide).join("\n"))
    _ if round.night > 1 => {}
    :hermes => Console.print(guide.hermes_help.for_round(round))
    :apollo => Console.print(guide.apollo_help.for_round(round))
  }
}

fn hermes_turn(
  edit input: io.Reader,
  role: Role,
  edit game: Night,
  edit thief: Hermes?,
  round: Round,
) {
  // Apollo takes every look that he's due, so that not even the hour of one depends on the trail.
  proved require not game.is_dawn() and not game.notes.may_look()
  proved require (thief is none) == (role == :hermes)
  claim (thief is none) == (role == :hermes)
  claim if succeeds { game.trail.hour == (old game).trail.hour + 1 }
  claim if succeeds { game.notes == (old game).notes.an_hour_later() }
  claim game.notes.memory == (old game).notes.memory
  claim if succeeds { game.notes.may_look() == (game.notes.hour >= 5) }

  // The hour is spent on the order that Hermes gave. A player is asked whenever the herd is ready.
  claim before Night.pass_hour(moved, order) {
    moved == old game
      and moved.trail.refusal(moved.land, order) is none
      and if role != :hermes {
        last Hermes.choose_order(_, moved.land, moved.trail) returned order
      } else if moved.trail.stage() == :ready {
        last prompts.ask_order(_, moved) returned order
      } else {
        order == :wait
      }
  }

  claim if succeeds { last Night.pass_hour(left, _) returned _ and game == left }

  claim before prompts.ask_order(_, _, told) { told == round }

  // A player who is Apollo is told only what his notebook says.
  claim if role == :apollo {
    succeeds and has_printed([words.next_hour((old game).notes), words.unseen_hour(game.notes)])
  }

  Console.print(words.next_hour(game.notes))

  order = if edit thief is some(computer) {
    computer.choose_order(game.land, game.trail)
  } else if game.trail.stage() == :ready {
    prompts.ask_order(edit input, game, round)
  } else {
    Order.wait  // A herd that's under way or hidden can only wait, so the player isn't asked.
  }

  // allow(slow-guard): the order is checked again only ten times in a game.
  game.pass_hour(order)
  Console.print(
    if role == :apollo { words.unseen_hour(game.notes) } else { words.latest_hour(game.trail) }
  )
}

fn apollo_turn(edit input: io.Reader, role: Role, edit game: Night, round: Round) {
  proved require game.notes.may_look()
  claim if succeeds { not game.notes.may_look() and game.trail == (old game).trail }
  claim game.notes.memory == (old game).notes.memory

  // Whoever plays him, he learns what's on one path, and nothing before or after that.
  claim before Night.look(inspected, _) { inspected == old game }
  claim if succeeds { last Night.look(left, _) returned _ and game == left }

  // The computer's Apollo chooses from his notebook alone, which takes two claims. The first says
  // that he's really asked, but would let the trail be passed too, as a further argument. The
  // second says that the notebook alone gives the same path, but says nothing if that call panics.
  claim before Night.look(inspected, path) {
    role == :apollo or last apollo.choose_path(inspected.notes) returned path
  }

  claim before Night.look(inspected, path) {
    role == :apollo or path == apollo.choose_path(inspected.notes)
  }

  // A player who is Apollo is asked once, by a prompt that has only his notebook and the round.
  // Then he's told what's on the path that he chose, and what his notebook makes of it.
  claim if role == :apollo { prompts.ask_path.calls.size == 1 }
  claim before prompts.ask_path(_, notes, told) {
    notes == (old game).notes and told == round and Console.print never called
  }

  claim after prompts.ask_path failed _ { fails and Console.print never called }
  claim after prompts.ask_path returned path {
    succeeds
      and last Night.look(_, path) returned clue
      and game.notes == (old game).notes.with_clue(clue)
      and has_printed([words.inspection(clue), words.suspicion(game.notes)])
  }

  path = if role == :apollo {
    prompts.ask_path(edit input, game.notes, round)
  } else {
    apollo.choose_path(game.notes)
  }

  clue = game.look(path)
  Console.print(words.inspection(clue))
  Console.print(words.suspicion(game.notes))
}

fn end_night(edit input: io.Reader, role: Role, game: Night, round: Round) -> Outcome {
  proved require game.is_dawn() and not game.notes.may_look()
  claim before dawn.report(reported, _) { reported == game }
  claim if succeeds { is_as_reported(result) }

  // The computer's Apollo searches from his notebook alone. apollo_turn says why that's two claims.
  claim before dawn.report(_, searched) {
    role == :apollo or last apollo.choose_cave(game.notes) returned searched
  }

  claim before dawn.report(_, searched) {
    role == :apollo or searched == apollo.choose_cave(game.notes)
  }

  // A player who is Apollo sees the report only once he has chosen a cave, and it's that cave which
  // is searched.
  claim if role == :apollo { prompts.ask_cave.calls.size == 1 }
  claim before prompts.ask_cave(_, notes, told) {
    notes == game.notes and told == round and has_printed([guide.dawn_heading])
  }

  claim after prompts.ask_cave failed _ { fails and Console.print never called }
  claim after prompts.ask_cave returned searched {
    succeeds and last dawn.report(game, searched) returned report and has_printed([report])
  }

  Console.print(guide.dawn_heading)
  searched = if role == :apollo {
    prompts.ask_cave(edit input, game.notes, round)
  } else {
    apollo.choose_cave(game.notes)
  }

  Console.print(dawn.report(game, searched))
  Outcome { trail: game.trail, searched }
}
