// Helpers that the tests share.
import /test/silent_night
import ./hermes { Hermes }
import ./memory { Memory }
import ./night { Night }
import ./route { Order, Route }
import ./style { Style }
import ./terrain { Footpath, Land, Place, path_between }

pub fn at(initial: Char) -> Place { Place(Int(initial) - Int('A')) }

pub fn between(a: Char, b: Char) -> Footpath { path_between(at(a), at(b)) }

pub fn walk(initial: Char) -> Order { :drive(at(initial), :forward) }

pub fn back(initial: Char) -> Order { :drive(at(initial), :backward) }

// [A]--- B --- C ---[D]--- E
//  |     |     |     |     |
//  F    [G]    H --- I     J
//  |     |     |     |     |
//  K --- L --- M --- N ---[O]
//  |     |     |     |     |
// [P]--- Q --- R ---[S]--- T
//  |                 |     |
//  U --- V ---[W]--- X ---[Y]
pub fn sample_land() -> Land { terrain.generate(7) }

// What a player who is Hermes types to hide early, on the maps of seeds 7, 8 and 9.
pub const first_night: List<Str> = ["walk nettle", "back olive", "hide"]
pub const second_night: List<Str> = ["walk laurel", "walk kestrel", "hide"]
pub const third_night: List<Str> = ["walk nettle", "walk olive", "hide"]
pub const three_nights: List<Str> = first_night + second_night + third_night

// What a player who is Apollo types, with a look for each hour from the fifth. On seed 7 the
// computer's Hermes goes by Nettle, Olive, Thyme, Yarrow and Xanthe to Sage.
pub const looks_along_trail: List<Str> = ["l m n", "l o t", "l t y", "l x y", "l s x", "l s t"]
pub const looks_at_one_path: List<Str> = List.filled(6, "look meadow nettle")
pub const won_as_apollo: List<Str> = looks_at_one_path + ["search sage"]

pub const not_a_command = "That isn't a command. Type help for the list."
pub const no_such_place = "No place on the map has that name."

pub fn route_of(orders: [Order]) -> Route {
  var made = Route.at_dusk()
  for order in orders {
    expect made.refusal(sample_land(), order) is none
    made = made.after(order)
  }

  made
}

pub fn night_after(orders: [Order], remembered: [Style] = []) -> Night {
  var game = Night(sample_land(), Memory(sample_land(), remembered))
  for order in orders { game.pass_hour(order) }
  game
}

// A night between the computer's players, with nothing printed.
pub fn play_out(seed: Int) -> Night {
  silent_night.against_computer(terrain.generate(u64(seed)), trail_for(u64(seed)))
}

// The whole trail that the computer's Hermes takes on the seed's map.
pub fn trail_for(seed: u64, night: Int = 1) -> Route {
  land = terrain.generate(seed)
  var thief = Hermes.for_night(night, seed, land), trail = Route.at_dusk()
  while trail.hour < route.last_hour { trail = trail.after(thief.choose_order(land, trail)) }
  trail
}
