// backward-cattle [--seed N]
import cli
import ./play

// A hidden pursuit, in which Hermes can make hoofprints point the wrong way.
data Options {
  seed: u64?,  // the map to play on, chosen at random if it's left out
}

Options is cli.Cli { seed as "--seed N" }

// A seed that's chosen at random is short, so that it's easy to type again.
const random_seed_count = 100_000

fn main() -> u8 {
  options = cli.read<Options>("backward-cattle") catch e { return cli.report(e) }
  seed = options.seed else u64(Random.below(random_seed_count))
  Console.print("THE BACKWARD CATTLE (seed {seed})")
  play.run(seed)
  0
}
