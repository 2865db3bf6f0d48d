// Plays a match's nights in turn, and carries Apollo's memory and the score from each to the next.
// A single night is a match of one.
import io
import ./command { Role }
import ./contest { NightCount, Outcome, Round, Score }
import ./guide
import ./hermes { Hermes }
import ./memory { Memory }
import ./play_night { run_night }
import ./style { Style }
import ./terrain
import ./words

// With no clock, settings or random numbers, a game depends only on its arguments and what's typed.
pub fn run_match(edit input: io.Reader, role: Role, seed: u64, nights: NightCount)
    uses Console, Stdin, files.read {
  // All the nights are played in turn, in one role, unless one of them is stopped.
  claim before run_night(_, played, _, _, _, round) {
    played == role and round.night == run_night.calls.size + 1 and round.nights == nights
  }

  claim if succeeds { run_night.calls.size == nights }
  claim fails == run_night failed _

  // The map and the computer's Hermes come from the seed and the night alone.
  claim before run_night(_, _, land, _, opponent, round) {
    land == terrain.generate(round.seed(seed))
      and if role == :hermes {
        opponent is none
      } else {
        opponent == Hermes.for_night(round.night, round.seed(seed), land)
      }
  }

  // Apollo's memory holds exactly the trails of the earlier dawns, and is made from nothing else.
  claim before run_night(_, _, land, memory, _, _) {
    memory == Memory(land, memory.styles)
      and memory.styles.size == run_night.calls.size
      and every i, call in run_night.calls {
        call.result is some(outcome) and memory.styles[i] == Style.of(outcome.trail)
      }
  }

  // What `score` recaps is just what those dawns showed, in order, and what he remembers of them.
  claim before run_night(_, _, _, memory, _, round) {
    round.earlier.size == run_night.calls.size and every i, outcome in round.earlier {
      run_night.calls[i].result == outcome and memory.styles[i] == Style.of(outcome.trail)
    }
  }

  // Memory expects habits that the computer's Hermes doesn't have. That's said just before each
  // later night against him, so that no percentage comes first.
  claim before run_night(_, _, _, _, _, round) {
    if role != :hermes and round.night > 1 {
      last Console.print(said) returned _ and said == guide.percentage_warning
    }
  }

  // The score counts each night's verdict once, and only a finished match has a result.
  claim before words.score(points) { is_score_so_far(points) }
  claim before words.match_result(points) {
    is_score_so_far(points) and run_night.calls.size == nights
  }

  var outcomes = List<Outcome>()
  for night in 1..=nights {
    invariant outcomes.size == night - 1 and run_night.calls.size == outcomes.size
    invariant every i, outcome in outcomes { run_night.calls[i].result == outcome }

    round = Round { night, nights, earlier: copy outcomes }
    night_seed = round.seed(seed)
    land = terrain.generate(night_seed)
    memory = Memory(land, contest.styles_shown(outcomes))
    if round.is_in_match() {
      Console.print(words.opening(round, night_seed, memory.styles))
    }

    if role != :hermes and night > 1 { Console.print(guide.percentage_warning) }

    opponent = if role == :hermes { none } else { Hermes.for_night(night, night_seed, land) }
    outcomes.push(run_night(edit input, role, land, memory, opponent, round))
    if round.is_in_match() {
      points = contest.score(outcomes)
      Console.print(words.score(points))
      if night == nights { Console.print(words.match_result(points)) }
    }
  }
}

spec fn is_score_so_far(points: Score) -> Bool {
  points.hermes + points.apollo == run_night.calls.size
    and points.apollo == run_night.calls.count(
      call => call.result is some(outcome) and outcome.trail.place() == outcome.searched
    )
}
