// backward-cattle ROLE [--seed N]
import cli
import io
import ./guide
import ./hermes { Hermes }
import ./play { Role }
import ./prompts { Stopped }
import ./terrain

// A hidden pursuit, in which Hermes can make hoofprints point the wrong way.
data Options {
  role: Role,  // the part that you play
  seed: u64?,  // the map to play on, chosen at random if it's left out
}

Options is cli.Cli { role as "ROLE", seed as "--seed N" }

// A seed that's chosen at random is short, so that it's easy to type again.
const random_seed_count = 100_000

fn main() -> u8 {
  options = cli.read<Options>("backward-cattle") catch e { return cli.report(e) }
  seed = options.seed else u64(Random.below(random_seed_count))
  Console.print("THE BACKWARD CATTLE (seed {seed})\n\n{guide.rules}\n")

  var input = io.stdin()
  play.run(edit input, options.role, terrain.generate(seed), Hermes(seed)) catch e {
    return match e {
      Stopped(:quit) => 0
      Stopped(:input_ended) => io.report(1, "backward-cattle: the input ended before the game did")
      io.Error(reason) => io.report(2, "backward-cattle: {reason}")
    }
  }

  0
}
