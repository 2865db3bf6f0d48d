// Asks the player for a decision, until they give one that the rules allow.
import io
import ./chart
import ./command { Command, Role }
import ./guide
import ./night { Night }
import ./notebook { Notebook }
import ./route { Order }
import ./terrain { Footpath, Place, name }
import ./words

pub type Stopped = quit | input_ended

pub fn ask_role(edit input: io.Reader) -> Role {
  loop {
    Console.print("Which part will you play? (hermes, apollo, watch, quit)")
    line = input.read_line() else fail Stopped.input_ended
    if command.parse_role(line) is some(role) { return role }
    if line.trim().equals_no_case_ascii("quit") { fail Stopped.quit }
  }
}

pub fn ask_order(edit input: io.Reader, game: Night) -> Order {
  claim if succeeds { game.trail.refusal(game.land, result) is none }

  picture = chart.for_hermes(game.trail, game.notes)
  question = words.choices(game.land, game.trail)
  Console.print(picture)
  loop {
    order: Order = match ask(edit input, question, game.notes, picture, guide.hermes_commands) {
      :drive(to, gait) => :drive(to, gait)
      :hide => :wait
      else => {
        Console.print(guide.not_now)
        continue
      }
    }

    reason = game.trail.refusal(game.land, order) else return order
    Console.print(words.refusal(reason))
  }
}

pub fn ask_path(edit input: io.Reader, notes: Notebook) -> Footpath {
  claim if succeeds { notes.land.paths.has(result) }

  picture = chart.for_apollo(notes)
  question = "Which path will you inspect? (look PLACE PLACE)"
  Console.print(picture)
  loop {
    match ask(edit input, question, notes, picture, guide.apollo_commands) {
      :look(path) if notes.land.paths.has(path) => return path
      :look(path) => Console.print("No path joins {name(path.low)} and {name(path.high)}.")
      else => Console.print(guide.not_now)
    }
  }
}

pub fn ask_cave(edit input: io.Reader, notes: Notebook) -> Place {
  claim if succeeds { notes.land.has_cave(result) }

  picture = chart.for_apollo(notes)
  question =
    "Which cave will you search? (search {notes.land.caves.map(terrain.initial).join("/")})"
  Console.print(picture)
  loop {
    match ask(edit input, question, notes, picture, guide.apollo_commands) {
      :search(place) if notes.land.has_cave(place) => return place
      :search(place) => Console.print("{name(place)} is a pasture, and the herd is in a cave.")
      else => Console.print(guide.not_now)
    }
  }
}

// Deals with typing mistakes and the commands that every prompt has, and returns any other.
fn ask(edit input: io.Reader, question: Str, notes: Notebook, picture: Str, help: Str) -> Command {
  loop {
    Console.print(question)
    line = input.read_line() else fail Stopped.input_ended
    typed = command.parse(line) catch mistake {
      Console.print(guide.correction(mistake))
      continue
    }

    match typed {
      :routes(to) => Console.print(words.routes(notes, to))
      :map => Console.print(picture)
      :help => Console.print(help)
      :quit => fail Stopped.quit
      else => return typed
    }
  }
}
