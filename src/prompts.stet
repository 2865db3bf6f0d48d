// Asks the player for a decision, until they give one that the rules allow.
import io
import ./chart
import ./command { Command, Role }
import ./contest { Round }
import ./guide
import ./night { Night }
import ./notebook { Notebook }
import ./recap
import ./route { Order }
import ./terrain { Footpath, Place, name }
import ./words

pub type Stopped = quit | input_ended

pub fn ask_role(edit input: io.Reader) -> Role {
  loop {
    Console.print("Which part will you play? (hermes, apollo, watch, quit)")
    line = input.read_line() else fail Stopped.input_ended
    if command.parse_role(line) is some(role) { return role }
    if line.trim().equals_no_case_ascii("quit") { fail Stopped.quit }
  }
}

pub fn ask_order(edit input: io.Reader, game: Night, round: Round) -> Order {
  claim if succeeds { game.trail.refusal(game.land, result) is none }

  // The order is the one that he typed, and he's never asked again after one that's allowed.
  claim if succeeds { last ask returned typed and means(typed, result) }
  claim every ask returned typed {
    every order: Order {
      if means(typed, order) and game.trail.refusal(game.land, order) is none {
        succeeds and result == order
      }
    }
  }

  // His recap is of this match, and of the trail as it stands.
  claim before ask(so_far: shown) { shown == recap.for_hermes(round, game.land, game.trail) }

  picture = chart.for_hermes(game.trail, game.notes)
  question = words.choices(game.land, game.trail)
  (help, so_far) =
    (guide.hermes_help.for_round(round), recap.for_hermes(round, game.land, game.trail))
  Console.print(picture)
  loop {
    order: Order = match ask(edit input, question, game.notes, round, picture, help, so_far) {
      :drive(to, gait) => :drive(to, gait)
      :hide => :wait
      else => {
        Console.print(guide.not_now)
        continue
      }
    }

    reason = game.trail.refusal(game.land, order) else return order
    Console.print(words.refusal(reason))
  }
}

spec fn means(typed: Command, order: Order) -> Bool {
  match order {
    :drive(to, gait) => typed == :drive(to, gait)
    :wait => typed == :hide
  }
}

pub fn ask_path(edit input: io.Reader, notes: Notebook, round: Round) -> Footpath {
  claim if succeeds { notes.land.paths.has(result) }

  // He inspects the first path on the map that he names.
  claim if succeeds { last ask returned :look(result) }
  claim every ask returned typed {
    if typed is :look(path) and notes.land.paths.has(path) { succeeds and result == path }
  }

  claim before ask(so_far: shown) { shown == recap.for_apollo(round) }

  picture = chart.for_apollo(notes)
  question = "Which path will you inspect? (look PLACE PLACE)"
  (help, so_far) = (guide.apollo_help.for_round(round), recap.for_apollo(round))
  Console.print(picture)
  loop {
    match ask(edit input, question, notes, round, picture, help, so_far) {
      :look(path) if notes.land.paths.has(path) => return path
      :look(path) => Console.print("No path joins {name(path.low)} and {name(path.high)}.")
      else => Console.print(guide.not_now)
    }
  }
}

pub fn ask_cave(edit input: io.Reader, notes: Notebook, round: Round) -> Place {
  claim if succeeds { notes.land.has_cave(result) }

  // He searches the first cave that he names.
  claim if succeeds { last ask returned :search(result) }
  claim every ask returned typed {
    if typed is :search(place) and notes.land.caves.has(place) { succeeds and result == place }
  }

  claim before ask(so_far: shown) { shown == recap.for_apollo(round) }

  picture = chart.for_apollo(notes)
  question =
    "Which cave will you search? (search {notes.land.caves.map(terrain.initial).join("/")})"
  (help, so_far) = (guide.apollo_help.for_round(round), recap.for_apollo(round))
  Console.print(picture)
  loop {
    match ask(edit input, question, notes, round, picture, help, so_far) {
      :search(place) if notes.land.has_cave(place) => return place
      :search(place) => Console.print("{name(place)} is a pasture, and the herd is in a cave.")
      else => Console.print(guide.not_now)
    }
  }
}

// Deals with typing mistakes and the commands that every prompt has, and returns any other.
fn ask(
  edit input: io.Reader,
  question: Str,
  notes: Notebook,
  round: Round,
  picture: Str,
  help: Str,
  so_far: Str,
) -> Command {
  // `score` never reaches the game, so it can't be taken for a move or cost a turn.
  claim if succeeds { last command.parse returned result and result != :score }

  loop {
    Console.print(question)
    line = input.read_line() else fail Stopped.input_ended
    typed = command.parse(line) catch mistake {
      Console.print(guide.correction(mistake))
      continue
    }

    match typed {
      :routes(to) => Console.print(words.routes(notes, to))
      :score if round.is_in_match() => Console.print(so_far)
      :score => Console.print(guide.correction(:unknown_command))
      :map => Console.print(picture)
      :help => Console.print(help)
      :quit => fail Stopped.quit
      else => return typed
    }
  }
}
