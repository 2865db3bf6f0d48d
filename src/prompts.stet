// Asks the player for a decision, until they give one that the rules allow.
import io
import ./chart
import ./command { Command, Role }
import ./contest { Round }
import ./guide
import ./night { Night }
import ./notebook { Notebook }
import ./recap
import ./route { Order, Route }
import ./terrain { Footpath, Place, name }
import ./words

pub type Stopped = quit | input_ended

// A question, and all that a player can be shown until he answers it.
type Prompt {
  question: Text,
  picture: Text,         // shown first, and for `map`
  notes: read Notebook,  // for `routes`
  help: Text,            // for `help`
  so_far: Text?,         // for `score`, where that's a command
}

fn Prompt.for_hermes(trail: Route, notes: Notebook, round: Round) -> Prompt {
  Prompt {
    question: words.choices(notes.land, trail),
    picture: chart.for_hermes(trail, notes),
    notes,
    help: guide.hermes_help.for_round(round),
    so_far: recap.for_hermes(round, notes.land, trail),
  }
}

// Apollo's prompts must get nothing of tonight but his notebook.
fn Prompt.for_apollo(question: Str, notes: Notebook, round: Round) -> Prompt {
  Prompt {
    question,
    picture: chart.for_apollo(notes),
    notes,
    help: guide.apollo_help.for_round(round),
    so_far: recap.for_apollo(round),
  }
}

pub fn ask_role(edit input: io.Reader) -> Role {
  loop {
    Console.print("Which part will you play? (hermes, apollo, watch, quit)")
    line = input.read_line() else fail Stopped.input_ended
    if command.parse_role(line) is some(role) { return role }
    if line.trim().equals_no_case_ascii("quit") { fail Stopped.quit }
  }
}

pub fn ask_order(edit input: io.Reader, game: Night, round: Round) -> Order {
  claim if succeeds { game.trail.refusal(game.land, result) is none }

  // The order is the one that he typed, and he's never asked again after one that's allowed.
  claim if succeeds { last ask returned typed and means(typed, result) }
  claim every ask returned typed {
    every order: Order {
      if means(typed, order) and game.trail.refusal(game.land, order) is none {
        succeeds and result == order
      }
    }
  }

  // His recap is of this match, and of the trail as it stands.
  claim before ask(_, asked) {
    asked.so_far == recap.for_hermes(round, game.land, game.trail)
  }

  prompt = Prompt.for_hermes(game.trail, game.notes, round)
  Console.print(prompt.picture)
  loop {
    order: Order = match ask(edit input, prompt) {
      :drive(to, gait) => :drive(to, gait)
      :hide => :wait
      else => {
        Console.print(guide.not_now)
        continue
      }
    }

    reason = game.trail.refusal(game.land, order) else return order
    Console.print(words.refusal(reason))
  }
}

spec fn means(typed: Command, order: Order) -> Bool {
  match order {
    :drive(to, gait) => typed == :drive(to, gait)
    :wait => typed == :hide
  }
}

pub fn ask_path(edit input: io.Reader, notes: Notebook, round: Round) -> Footpath {
  claim if succeeds { notes.land.paths.has(result) }

  // He inspects the first path on the map that he names.
  claim if succeeds { last ask returned :look(result) }
  claim every ask returned typed {
    if typed is :look(path) and notes.land.paths.has(path) { succeeds and result == path }
  }

  claim before ask(_, asked) { asked.so_far == recap.for_apollo(round) }

  prompt = Prompt.for_apollo("Which path will you inspect? (look PLACE PLACE)", notes, round)
  Console.print(prompt.picture)
  loop {
    match ask(edit input, prompt) {
      :look(path) if notes.land.paths.has(path) => return path
      :look(path) => Console.print("No path joins {name(path.low)} and {name(path.high)}.")
      else => Console.print(guide.not_now)
    }
  }
}

pub fn ask_cave(edit input: io.Reader, notes: Notebook, round: Round) -> Place {
  claim if succeeds { notes.land.has_cave(result) }

  // He searches the first cave that he names.
  claim if succeeds { last ask returned :search(result) }
  claim every ask returned typed {
    if typed is :search(place) and notes.land.caves.has(place) { succeeds and result == place }
  }

  claim before ask(_, asked) { asked.so_far == recap.for_apollo(round) }

  caves = notes.land.caves.map(terrain.initial).join("/")
  prompt = Prompt.for_apollo("Which cave will you search? (search {caves})", notes, round)
  Console.print(prompt.picture)
  loop {
    match ask(edit input, prompt) {
      :search(place) if notes.land.has_cave(place) => return place
      :search(place) => Console.print("{name(place)} is a pasture, and the herd is in a cave.")
      else => Console.print(guide.not_now)
    }
  }
}

// Deals with typing mistakes and the commands that every prompt has, and returns any other.
fn ask(edit input: io.Reader, prompt: Prompt) -> Command {
  // `score` never reaches the game, so it can't be taken for a move or cost a turn.
  claim if succeeds { last command.parse returned result and result != :score }

  loop {
    Console.print(prompt.question)
    line = input.read_line() else fail Stopped.input_ended
    typed = command.parse(line) catch mistake {
      Console.print(guide.correction(mistake))
      continue
    }

    match typed {
      :routes(to) => Console.print(words.routes(prompt.notes, to))
      :score if prompt.so_far is some(so_far) => Console.print(so_far)
      :score => Console.print(guide.correction(:unknown_command))
      :map => Console.print(prompt.picture)
      :help => Console.print(prompt.help)
      :quit => fail Stopped.quit
      else => return typed
    }
  }
}
