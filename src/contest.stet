// A match of one or more nights: which map each is played on, what Apollo remembers, and the score.
import ./route { Route }
import ./style { Style }
import ./terrain { Place }

pub type NightCount = Int where 1 <= it <= 9, "must be from 1 to 9"

// Which night of how many is being played, and how the earlier ones ended.
pub data Round { night: NightCount = 1, nights: NightCount = 1, earlier: List<Outcome> = [] }

// A single night is played with no word of a match.
pub fn Round.is_in_match(self) -> Bool { @nights > 1 }

// Each night has the next seed, and 0 follows the largest.
pub fn Round.seed(self, first_seed: u64) -> u64 {
  claim result == (first_seed + @night - 1) % (1 << 64)

  first_seed +% u64(@night - 1)
}

// What a night's dawn showed to both players.
pub data Outcome { trail: Route, searched: Place }

pub fn Outcome.is_found(self) -> Bool { @searched == @trail.place() }

// Apollo remembers every trail, whoever won.
pub fn styles_shown(outcomes: [Outcome]) -> List<Style> {
  outcomes.map(outcome => Style.of(outcome.trail))
}

pub data Score { hermes: Int, apollo: Int }

pub fn score(outcomes: [Outcome]) -> Score {
  // Each night is one point, for Apollo if the herd was in the cave that he searched.
  claim result.apollo == outcomes.count(outcome => outcome.trail.place() == outcome.searched)
  claim result.hermes == outcomes.count(outcome => outcome.trail.place() != outcome.searched)
  claim result.hermes + result.apollo == outcomes.size

  found = outcomes.count(outcome => outcome.is_found())
  Score { hermes: outcomes.size - found, apollo: found }
}
