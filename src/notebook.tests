// Compares Apollo's routes and weights with a slow model, which is written from the rules alone. It
// lists every whole night that Hermes could play, and shares no code with the game.
import random
import ./night { Night }
import ./style { Style }

data Leg { from: Int, to: Int, is_backward: Bool, hour: Int }

// What Apollo saw between two places: nothing, or where the prints point and their age.
data Sighting { hour: Int, ends: (Int, Int), prints: (Int, Text)? }

fn joins(leg: Leg, ends: (Int, Int)) -> Bool {
  (leg.from, leg.to) == ends or (leg.to, leg.from) == ends
}

fn whole_nights(land: Land, legs: List<Leg>, here: Int, hours_used: Int) -> List<List<Leg>> {
  var nights = List<List<Leg>>()
  if hours_used > 10 { return nights }
  if land.caves.any(cave => cave == here) { nights.push(legs) }
  for path in land.paths {
    if path.low != here and path.high != here { continue }
    if legs.any(leg => joins(leg, (path.low, path.high))) { continue }
    to = path.low + path.high - here
    for cost in 1..=2 {
      leg = Leg { from: here, to, is_backward: cost == 2, hour: hours_used + 1 }
      nights.append(whole_nights(land, legs + [leg], to, hours_used + cost))
    }
  }

  nights
}

fn sighting(legs: [Leg], hour: Int, ends: (Int, Int)) -> Sighting {
  leg = legs.first_where(each => each.hour <= hour and joins(each, ends))
    else return Sighting { hour, ends, prints: none }
  age: Text = match hour - leg.hour {
    0 | 1 => "fresh"
    2 | 3 | 4 => "cool"
    else => "stale"
  }

  Sighting { hour, ends, prints: (if leg.is_backward { leg.from } else { leg.to }, age) }
}

fn legs_of(candidate: Route) -> List<Leg> {
  candidate.moves.map(move => Leg {
    from: move.from,
    to: move.to,
    is_backward: move.gait == :backward,
    hour: move.hour,
  })
}

fn style_by(hour: Int, legs: [Leg]) -> Text {
  first_in_hiding = 1 + legs.sum(leg => if leg.is_backward { 2 } else { 1 })
  timing = match first_in_hiding {
    _ if first_in_hiding > hour => "late"
    1..=5 => "early"
    6 | 7 => "midway"
    else => "late"
  }

  "{timing} {if legs.any(leg => leg.is_backward) { "backward" } else { "forward" }}"
}

fn routes_by(hour: Int, nights: [List<Leg>]) -> Set<List<Leg>> {
  Set.of(nights.map(legs => legs.filter(leg => leg.hour <= hour)))
}

// Casts each vote in turn, and returns each place's share of what the routes that are left got.
fn shares(hour: Int, all: [List<Leg>], left: Set<List<Leg>>, remembered: [Style]) -> List<F64> {
  var electorates: List<List<List<Leg>>> = [copy all]
  for style in remembered {
    electorates.push(all.filter(legs => style_by(hour, legs) == style.phrase))
  }

  var votes = List.filled(25, 0.0)
  for routes in electorates {
    for legs in routes {
      if left.has(legs) { votes[legs[legs.size - 1].to] += 1.0 / F64(routes.size) }
    }
  }

  votes.map(vote => vote / votes.sum())
}

fn expect_shares(notes: Notebook, expected: [F64]) {
  weights = notes.suspicions()
  for place, share in expected {
    expect (F64(weights[place]) / F64(weights.sum()) - share).abs() < 1e-12
    expect notes.suspects().has(Place(place)) == (share > 0.0)
  }

  suspects = notes.suspects()
  for i in 1..suspects.size {
    lead = expected[suspects[i - 1]] - expected[suspects[i]]
    is_tie = weights[suspects[i - 1]] == weights[suspects[i]]
    expect if is_tie { suspects[i - 1] < suspects[i] } else { lead > -1e-12 }
  }
}

// Plays a night with random orders, and checks Apollo's routes and suspicions after each hour.
fn compare_with_model(seed: Int, remembered: [Style] = []) {
  land = terrain.generate(u64(seed))
  all_nights = whole_nights(land, [], 12, 0)
  var rng = random.new(seed), game = Night(land, Memory(land, remembered)), nights = copy all_nights
  for hour in 1..=10 {
    game.pass_hour(rng.choice(game.trail.legal_orders(game.land)) else panic("Hermes is stuck"))
    if hour >= 5 {
      // Half of the looks are aimed at the trail, since most paths are bare.
      paths = if rng.chance(0.5) { game.ground.map(print => print.path()) } else { game.land.paths }
      path = rng.choice(paths) else panic("there's no path")
      _ = game.look(path)
      seen = sighting(legs_of(game.trail), hour, (path.low, path.high))
      nights.retain(legs => sighting(legs, hour, seen.ends) == seen)
    }

    expected = routes_by(hour, nights)
    expect Set.of(game.notes.routes.map(legs_of)) == expected
    expect game.notes.routes.size == expected.size
    expect_shares(
      game.notes,
      shares(hour, routes_by(hour, all_nights).keys(), expected, remembered),
    )
  }

  for place in 0..25 {
    ending_there = nights.count(legs => legs[legs.size - 1].to == place)
    expect game.notes.routes_to(place).size == ending_there
    if remembered.is_empty() { expect game.notes.suspicions()[place] == ending_there }
  }
}

test "Apollo holds each route that the rules and his clues allow, once, and no other" {
  set_time_limit(120s)
  for seed in 0..25 { compare_with_model(seed) }
}

test "memory changes none of Apollo's routes, and weighs them as the votes fall" {
  set_time_limit(120s)
  count = each(1..=8)
  var rng = random.new(count)
  compare_with_model(100 + count, List.filled_by(count, _ => Style.all[rng.below(6)]))
}

test "with every style remembered, Apollo's routes and weights agree with the model" {
  set_time_limit(120s)
  compare_with_model(7, Style.all + [:early_forward, :late_backward])
}
