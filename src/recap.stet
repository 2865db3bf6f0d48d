// What `score` prints: a line for each night of the match so far, and then the score. A single
// night has no recap.
import ./contest { Outcome, Round }
import ./route { Route }
import ./style { Style }
import ./terrain { Land }
import ./words

pub fn for_hermes(round: Round, land: Land, trail: Route) -> Text? {
  var tonight = "{described(trail)}, winner ?"
  if Style.if_hidden(land, trail) is some(style) {
    tonight.add("\nHiding now would make it {style.phrase}.")
  }

  with_earlier_nights(round, tonight)
}

// Apollo learns nothing of tonight's trail until he has searched, so this isn't given it.
pub fn for_apollo(round: Round) -> Text? { with_earlier_nights(round, "?, ?, winner ?") }

fn with_earlier_nights(round: Round, tonight: Str) -> Text? {
  if not round.is_in_match() { return none }

  var text = ""
  for at, outcome in round.earlier {
    text.add("Night {at + 1}: {described(outcome.trail)}, winner {winner(outcome)}\n")
  }

  "{text}Night {round.night}: {tonight}\n{words.score(contest.score(round.earlier))}"
}

fn described(trail: Route) -> Text { "{words.spelled(trail)}, {Style.of(trail).phrase}" }

fn winner(outcome: Outcome) -> Str {
  if outcome.is_found() { "Apollo" } else { "Hermes" }
}
