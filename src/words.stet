// Puts moves, clues, suspicions and scores into words.
import ./contest { Outcome, Round, Score }
import ./memory { Weight }
import ./notebook { Notebook }
import ./route { Gait, Move, Refusal, Route, last_hour }
import ./style { Style }
import ./terrain { Land, Place, initial, name }
import ./tracks { Clue }

const routes_listed = 12

// A whole percentage that never rounds a chance away, or up to a certainty.
pub fn share(weight: Weight, total: Weight) -> Text {
  require 0 <= weight <= total and total > 0
  claim (result == "100%") == (weight == total)

  percent = (weight * 100 + total / 2) / total
  if percent == 0 and weight > 0 { return "<1%" }
  if percent == 100 and weight < total { return ">99%" }
  "{percent}%"
}

pub fn route_count(count: Int) -> Text { count.with_noun("route", "routes") }

pub fn next_hour(notes: Notebook) -> Text { "\n== Hour {notes.hour + 1} of {last_hour} ==" }

// What Hermes did with the route's latest hour.
pub fn latest_hour(trail: Route) -> Text {
  last = trail.moves.last() else panic("the herd moves in the first hour")
  if last.hour == trail.hour { return move(last) }
  if trail.stage() == :hidden { return "The herd lies hidden in {name(last.to)} Cave." }
  "The herd shuffles on backward, and reaches {name(last.to)}."
}

// The same hour, as it seems to Apollo.
pub fn unseen_hour(notes: Notebook) -> Text {
  scene = if notes.may_look() { "Apollo lifts his torch" } else { "Apollo sleeps" }
  "{scene}. By now the herd could have taken {route_count(notes.routes.size)}."
}

fn move(made: Move) -> Text {
  match made.gait {
    :forward => "Hermes walks the herd from {name(made.from)} to {name(made.to)}."
    :backward => "Hermes backs the herd from {name(made.from)} to {name(made.to)}."
      + " The prints point to {name(tracks.left_by(made).toe)}."
  }
}

// Lists the orders that Hermes may give.
pub fn choices(land: Land, trail: Route) -> Text {
  orders = trail.legal_orders(land)
  var groups = List<Text>()
  for gait in Gait.all {
    places = terrain.all_places().filter(to => orders.has(:drive(to, gait)))
    verb = if gait == :forward { "walk" } else { "back" }
    if not places.is_empty() { groups.push("{verb} {places.map(initial).join("/")}") }
  }

  if orders.has(:wait) { groups.push("hide") }
  "The herd is at {name(trail.place())}. Your move? ({groups.join(", ")})"
}

pub table refusal(reason: Refusal) -> Str {
  :night_is_over   => "The night is over."
  :not_ready       => "The herd can't set out now."
  :no_path         => "No path leads there from here."
  :trodden         => "The herd won't tread the same path twice."
  :no_cave_here    => "There's no cave here to hide in."
  :no_cave_by_dawn => "That way, the herd couldn't reach a cave by dawn."
}

pub fn clue(found: Clue) -> Text {
  path = "{name(found.path.low)}-{name(found.path.high)}"
  :prints(toward, age) = found.finding else return "{path}: no prints by hour {found.hour}"
  earliest = max(found.hour - age.most, 1)
  latest = found.hour - age.least
  hours = if earliest == latest { "hour {latest}" } else { "hours {earliest}-{latest}" }
  "{path}: {age} prints pointing to {name(toward)} ({hours})"
}

pub fn inspection(found: Clue) -> Text { "Apollo inspects {clue(found)}." }

pub fn suspicion(notes: Notebook) -> Text {
  weights = notes.suspicions()
  leaders = notes.suspects()
    .first_items(3)
    .map(place => "{name(place)} {share(weights[place], weights.sum())}")
  "{route_count(notes.routes.size)} left. Most suspected: {leaders.join(", ")}."
}

// Lists the possible routes that lead to a place, or with no place, an example for each suspect.
pub fn routes(notes: Notebook, to: Place?) -> Text {
  var lines = List<Text>()
  if to is some(place) {
    leading = notes.routes_to(place)
    if leading.is_empty() { return "No possible route leads to {name(place)}." }
    lines.push("{route_count(leading.size)} to {name(place)}:")
    for candidate in leading.first_items(routes_listed) { lines.push("  {spelled(candidate)}") }
    if leading.size > routes_listed {
      lines.push("  and {(leading.size - routes_listed).with_commas()} more")
    }
  } else {
    for place in notes.suspects() {
      leading = notes.routes_to(place)
      examples = if leading.size == 1 { ":" } else { ", such as" }
      lines.push("  {route_count(leading.size)} to {name(place)}{examples} {spelled(leading[0])}")
    }
  }

  lines.push("(> is a stretch walked forward, and ~> one walked backward.)")
  lines.join("\n")
}

pub fn spelled(candidate: Route) -> Text {
  var text = initial(terrain.meadow)
  for step in candidate.moves {
    text.add(if step.gait == :forward { " > " } else { " ~> " })
    text.add(initial(step.to))
  }

  text
}

pub fn verdict(outcome: Outcome) -> Text {
  search = "Apollo searches {name(outcome.searched)} Cave"
  if outcome.is_found() { return "{search}, and finds his cattle. Apollo wins!" }

  cave = name(outcome.trail.place())
  "{search}, and finds only bats.\nThe cattle are in {cave} Cave. Hermes wins!"
}

// The rules end with a blank line, so the first night needs none before it.
pub fn opening(round: Round, seed: u64, remembered: [Style]) -> Text {
  gap = if round.night > 1 { "\n" } else { "" }
  var text = "{gap}=== Night {round.night} of {round.nights} (seed {seed}) ==="
  for style in Style.all {
    count = remembered.count(each => each == style)
    if count > 0 {
      text.add("\nApollo remembers {count.with_noun("{style.phrase} night")}.")
    }
  }

  text
}

pub fn score(points: Score) -> Text { "Score: Hermes {points.hermes}, Apollo {points.apollo}." }

pub fn match_result(points: Score) -> Str {
  if points.hermes == points.apollo { return "The match is drawn." }
  if points.hermes > points.apollo { "Hermes takes the match." } else { "Apollo takes the match." }
}
