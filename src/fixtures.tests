// Helpers that the tests share.
import /test/silent_night
import ./hermes { Hermes }
import ./memory { Memory }
import ./night { Night }
import ./route { Order, Route }
import ./style { Style }
import ./terrain { Footpath, Land, Place, path_between }

pub fn at(initial: Char) -> Place { Place(Int(initial) - Int('A')) }

pub fn between(a: Char, b: Char) -> Footpath { path_between(at(a), at(b)) }

pub fn walk(initial: Char) -> Order { :drive(at(initial), :forward) }

pub fn back(initial: Char) -> Order { :drive(at(initial), :backward) }

// [A]--- B --- C ---[D]--- E
//  |     |     |     |     |
//  F    [G]    H --- I     J
//  |     |     |     |     |
//  K --- L --- M --- N ---[O]
//  |     |     |     |     |
// [P]--- Q --- R ---[S]--- T
//  |                 |     |
//  U --- V ---[W]--- X ---[Y]
pub fn sample_land() -> Land { terrain.generate(7) }

pub fn route_of(orders: [Order]) -> Route {
  var made = Route.at_dusk()
  for order in orders {
    expect made.refusal(sample_land(), order) is none
    made = made.after(order)
  }

  made
}

pub fn night_after(orders: [Order], remembered: [Style] = []) -> Night {
  var game = Night(sample_land(), Memory(sample_land(), remembered))
  for order in orders { game.pass_hour(order) }
  game
}

// A night between the computer's players, with nothing printed.
pub fn play_out(seed: Int) -> Night {
  silent_night.against_computer(terrain.generate(u64(seed)), trail_for(u64(seed)))
}

// The whole trail that the computer's Hermes takes on the seed's map.
pub fn trail_for(seed: u64, night: Int = 1) -> Route {
  land = terrain.generate(seed)
  var thief = Hermes.for_night(night, seed, land), trail = Route.at_dusk()
  while trail.hour < route.last_hour { trail = trail.after(thief.choose_order(land, trail)) }
  trail
}
