// The six styles of route, which are what Apollo remembers of a trail.
import ./route { Route }
import ./terrain { Land }

pub const style_count = 6

// They're in the order in which a player is told them.
pub table Style   | phrase: Str {
  early_forward   | "early forward"
  early_backward  | "early backward"
  midway_forward  | "midway forward"
  midway_backward | "midway backward"
  late_forward    | "late forward"
  late_backward   | "late backward"
}

// A route is judged as it stands, so it's late until it has hidden.
pub fn Style.of(trail: Route) -> Style {
  // The first hour in hiding is the one after those that the stretches cost.
  spec hiding_hour = trail.hours_spent() + 1
  claim (result is :early_forward | :early_backward) == (hiding_hour <= min(trail.hour, 5))
  claim (result is :midway_forward | :midway_backward) == (6 <= hiding_hour <= min(trail.hour, 7))
  claim (result is :early_forward | :midway_forward | :late_forward)
    == every move in trail.moves { move.gait == :forward }

  classify(trail.first_hidden_hour(), trail.moves.any(move => move.gait == :backward))
}

// The style that the night would end with, or none if the herd isn't free to hide where it stands.
pub fn Style.if_hidden(land: Land, trail: Route) -> Style? {
  claim (result is not none) == (trail.stage() == :ready and trail.refusal(land, :wait) is none)
  claim if result is not none { trail.is_in_cave(land) }

  // However many hours the herd then lies there, the style is the one that was promised.
  claim every later: Route {
    if result is some(style) and later.moves == trail.moves and later.hour > trail.hour {
      Style.of(later) == style
    }
  }

  if trail.stage() != :ready or trail.refusal(land, :wait) is not none { return none }
  Style.of(trail.after(:wait))
}

table classify(first_hidden_hour: Int?, has_backed: Bool) -> Style {
  some(1..=5) | false => :early_forward
  some(1..=5) | true  => :early_backward
  some(6..=7) | false => :midway_forward
  some(6..=7) | true  => :midway_backward
  _           | false => :late_forward
  _           | true  => :late_backward
}
