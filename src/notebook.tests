// Compares Apollo's routes with a slow model, which is written from the rules alone. It lists every
// whole night that Hermes could play, and shares no code with the game.
import random
import ./night { Night }

data Leg { from: Int, to: Int, is_backward: Bool, hour: Int }

// What Apollo saw between two places: nothing, or where the prints point and their age.
data Sighting { hour: Int, ends: (Int, Int), prints: (Int, Text)? }

fn joins(leg: Leg, ends: (Int, Int)) -> Bool {
  (leg.from, leg.to) == ends or (leg.to, leg.from) == ends
}

fn whole_nights(land: Land, legs: List<Leg>, here: Int, hours_used: Int) -> List<List<Leg>> {
  var nights = List<List<Leg>>()
  if hours_used > 10 { return nights }
  if land.caves.any(cave => cave == here) { nights.push(legs) }
  for path in land.paths {
    if path.low != here and path.high != here { continue }
    if legs.any(leg => joins(leg, (path.low, path.high))) { continue }
    to = path.low + path.high - here
    for cost in 1..=2 {
      leg = Leg { from: here, to, is_backward: cost == 2, hour: hours_used + 1 }
      nights.append(whole_nights(land, legs + [leg], to, hours_used + cost))
    }
  }

  nights
}

fn sighting(legs: [Leg], hour: Int, ends: (Int, Int)) -> Sighting {
  leg = legs.first_where(each => each.hour <= hour and joins(each, ends))
    else return Sighting { hour, ends, prints: none }
  age: Text = match hour - leg.hour {
    0 | 1 => "fresh"
    2 | 3 | 4 => "cool"
    else => "stale"
  }

  Sighting { hour, ends, prints: (if leg.is_backward { leg.from } else { leg.to }, age) }
}

fn legs_of(candidate: Route) -> List<Leg> {
  candidate.moves.map(move => Leg {
    from: move.from,
    to: move.to,
    is_backward: move.gait == :backward,
    hour: move.hour,
  })
}

// Plays a night with random orders, and checks Apollo's routes after each hour.
fn compare_with_model(seed: Int) {
  var rng = random.new(seed), game = Night(terrain.generate(u64(seed)))
  var nights = whole_nights(game.land, [], 12, 0)
  for hour in 1..=10 {
    game.pass_hour(rng.choice(game.trail.legal_orders(game.land)) else panic("Hermes is stuck"))
    if hour >= 5 {
      // Half of the looks are aimed at the trail, since most paths are bare.
      paths = if rng.chance(0.5) { game.ground.map(print => print.path()) } else { game.land.paths }
      path = rng.choice(paths) else panic("there's no path")
      _ = game.look(path)
      seen = sighting(legs_of(game.trail), hour, (path.low, path.high))
      nights.retain(legs => sighting(legs, hour, seen.ends) == seen)
    }

    expected = Set.of(nights.map(legs => legs.filter(leg => leg.hour <= hour)))
    expect Set.of(game.notes.routes.map(legs_of)) == expected
    expect game.notes.routes.size == expected.size
  }

  for place in 0..25 {
    ending_there = nights.count(legs => legs[legs.size - 1].to == place)
    expect game.notes.suspicions()[place] == ending_there
  }
}

test "Apollo holds each route that the rules and his clues allow, once, and no other" {
  set_time_limit(120s)
  for seed in 0..25 { compare_with_model(seed) }
}
