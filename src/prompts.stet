// Asks the player for a decision, until they give one that the rules allow.
import io
import ./chart
import ./command { Command }
import ./guide
import ./night { Night }
import ./route { Order }
import ./words

pub type Stopped = quit | input_ended

pub fn ask_order(edit input: io.Reader, game: Night) -> Order {
  claim if succeeds { game.trail.refusal(game.land, result) is none }

  picture = chart.for_hermes(game.trail, game.notes)
  question = words.choices(game.land, game.trail)
  Console.print(picture)
  loop {
    order: Order = match ask(edit input, question, picture, guide.hermes_commands) {
      :drive(to, gait) => :drive(to, gait)
      :hide => :wait
      else => {
        Console.print(guide.not_now)
        continue
      }
    }

    reason = game.trail.refusal(game.land, order) else return order
    Console.print(words.refusal(reason))
  }
}

// Deals with typing mistakes and the commands that every prompt has, and returns any other.
fn ask(edit input: io.Reader, question: Str, picture: Str, help: Str) -> Command {
  loop {
    Console.print(question)
    line = input.read_line() else fail Stopped.input_ended
    typed = command.parse(line) catch mistake {
      Console.print(guide.correction(mistake))
      continue
    }

    match typed {
      :map => Console.print(picture)
      :help => Console.print(help)
      :quit => fail Stopped.quit
      else => return typed
    }
  }
}
