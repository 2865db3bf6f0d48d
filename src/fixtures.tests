// Helpers that the tests share.
import ./night { Night }
import ./route { Order, Route }
import ./terrain { Footpath, Land, Place, path_between }

pub fn at(initial: Char) -> Place { Place(Int(initial) - Int('A')) }

pub fn between(a: Char, b: Char) -> Footpath { path_between(at(a), at(b)) }

pub fn walk(initial: Char) -> Order { :drive(at(initial), :forward) }

pub fn back(initial: Char) -> Order { :drive(at(initial), :backward) }

// [A]--- B --- C ---[D]--- E
//  |     |     |     |     |
//  F    [G]    H --- I     J
//  |     |     |     |     |
//  K --- L --- M --- N ---[O]
//  |     |     |     |     |
// [P]--- Q --- R ---[S]--- T
//  |                 |     |
//  U --- V ---[W]--- X ---[Y]
pub fn sample_land() -> Land { terrain.generate(7) }

pub fn route_of(orders: [Order]) -> Route {
  var made = Route.at_dusk()
  for order in orders {
    expect made.refusal(sample_land(), order) is none
    made = made.after(order)
  }

  made
}

pub fn night_after(orders: [Order]) -> Night {
  var game = Night(sample_land())
  for order in orders { game.pass_hour(order) }
  game
}
