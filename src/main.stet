// backward-cattle [ROLE] [--seed N] [--nights N]
import cli
import io
import ./command { Role }
import ./contest { NightCount }
import ./dawn
import ./guide
import ./hermes { Hermes }
import ./night { Night }
import ./play_match
import ./play_night
import ./prompts { Stopped }

// Only these parts of run_night play or report a night, so their claims cover every game.
claim never uses Hermes.choose_order except [play_night.hermes_turn]
claim never uses Night.look except [play_night.apollo_turn]
claim never uses Night.pass_hour except [play_night.hermes_turn]
claim never uses dawn.report except [play_night.end_night]

// A hidden pursuit, in which Hermes can make hoofprints point the wrong way.
data Options {
  role: Role?,             // hermes, apollo or watch, asked for if it's left out
  seed: u64?,              // the map to play on, chosen at random if it's left out
  nights: NightCount = 1,  // play a match of N nights, from 1 to 9
}

Options is cli.Cli { role as "ROLE", seed as "--seed N", nights as "--nights N" }

// A seed that's chosen at random is short, so that it's easy to type again.
const random_seed_count = 100_000

// Once the seed is chosen, nothing but what's typed can make two games differ.
fn start(chosen: Role?, seed: u64, nights: NightCount) uses Console, Stdin, files.read {
  var input = io.stdin()
  role = chosen else prompts.ask_role(edit input)
  play_match.run_match(edit input, role, seed, nights)
}

fn main() -> u8 {
  options = cli.read<Options>("backward-cattle") catch e { return cli.report(e) }
  seed = options.seed else u64(Random.below(random_seed_count))
  Console.print("THE BACKWARD CATTLE (seed {seed})\n\n{guide.rules}\n")

  start(options.role, seed, options.nights) catch e {
    return match e {
      Stopped(:quit) => 0
      Stopped(:input_ended) => io.report(1, "backward-cattle: the input ended before the game did")
      io.Error(reason) => io.report(2, "backward-cattle: {reason}")
    }
  }

  0
}
