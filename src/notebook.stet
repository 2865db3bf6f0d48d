// All that Apollo knows: the map, his memory of earlier nights, the hour, the clues that he has
// found, and every route that they still allow. Nothing here can see the true trail.
import ./memory { Memory, Weight }
import ./route { Hour, Order, Route, last_hour }
import ./terrain { Land, Place, place_count }
import ./tracks { Clue }

// Hermes has a head start. From this hour on, Apollo inspects one path at the end of each hour.
pub const first_look_hour = 5

pub type Notebook {
  pub readonly land: Land,
  pub readonly memory: Memory,
  pub readonly hour: Hour,
  pub readonly clues: List<Clue>,
  pub readonly routes: List<Route>,
}
  claim every candidate in @routes { candidate.hour == @hour }
  claim every clue in @clues { clue.hour <= @hour }

  // No route is counted twice, which would skew his suspicions.
  claim @routes.all_distinct(candidate => candidate)

  // Apollo keeps no route that contradicts what he found.
  claim every candidate in @routes, clue in @clues { clue.allows(candidate) }

pub fn Notebook.new(land: Land, memory: Memory = Memory.empty()) -> Notebook {
  claim result.land == land and result.hour == 0 and result.clues.is_empty()
  claim result.routes.size == 1 and result.routes[0].moves.is_empty()
  claim result.memory == memory

  Notebook { land, memory, hour: 0, clues: [], routes: [Route.at_dusk()] }
}

pub fn Notebook.may_look(self) -> Bool {
  // He gets one look an hour, from the fifth.
  claim result == (@hour >= 5 and not any clue in @clues { clue.hour == @hour })

  @hour >= first_look_hour and @clues.all(clue => clue.hour < @hour)
}

// Apollo doesn't see Hermes move, so each route branches into all that Hermes could have done.
pub fn Notebook.an_hour_later(self) -> Notebook {
  require @hour < last_hour
  claim result.land == @land and result.hour == @hour + 1 and result.clues == @clues
  claim result.memory == @memory
  claim every candidate in @routes, order: Order {
    if candidate.refusal(@land, order) is none { result.routes.has(candidate.after(order)) }
  }

  // Nor does he imagine anything that Hermes couldn't have done.
  claim every next in result.routes {
    any candidate in @routes { next.continues(candidate, @land) }
  }

  routes = @routes.flat_map(candidate => candidate.continuations(@land))
  proof branches_stay_apart(@routes, candidate => candidate.continuations(@land))
  Notebook { land: copy @land, memory: copy @memory, hour: @hour + 1, clues: copy @clues, routes }
}

// Two routes never branch into the same one, since each branch remembers where it came from.
proof fn branches_stay_apart(routes: [Route], branches: fn(Route) -> List<Route>) {
  require routes.all_distinct(stem => stem.moves)
  require every stem in routes { branches(stem).all_distinct(next => next) }
  require every stem in routes, next in branches(stem) { next.earlier_moves() == stem.moves }
  claim routes.flat_map(branches).all_distinct(next => next)

  if routes.last() is some(latest) {
    others = routes[..routes.size - 1]
    branches_stay_apart(others, branches)
    prove every next in others.flat_map(branches) { next.earlier_moves() != latest.moves }
  }
}

pub fn Notebook.with_clue(self, clue: Clue) -> Notebook {
  require clue.hour == @hour
  claim result.land == @land and result.hour == @hour and result.clues == @clues + [clue]
  claim result.memory == @memory
  claim every candidate in @routes { result.routes.has(candidate) == clue.allows(candidate) }
  claim every kept in result.routes { @routes.has(kept) }

  routes = @routes.filter(candidate => clue.allows(candidate))
  Notebook {
    land: copy @land,
    memory: copy @memory,
    hour: @hour,
    clues: copy @clues + [clue],
    routes,
  }
}

pub spec fn Notebook.count_leading_to(self, place: Place) -> Int {
  @routes.count(candidate => candidate.place() == place)
}

pub spec fn Notebook.weight_leading_to(self, place: Place) -> Int {
  @routes.sum(candidate => if candidate.place() == place { @memory.weight(candidate) } else { 0 })
}

pub fn Notebook.routes_to(self, place: Place) -> List<Route> {
  claim every candidate in @routes { result.has(candidate) == (candidate.place() == place) }
  claim result.size == @count_leading_to(place)

  @routes.filter(candidate => candidate.place() == place)
}

// For each place, the weight of the routes that lead there.
pub fn Notebook.suspicions(self) -> [Weight; place_count] {
  claim every place: Place { result[place] == @weight_leading_to(place) }

  // Whatever he remembers, a place has weight just when some route leads there.
  claim every place: Place {
    result[place] >= 0 and (result[place] > 0) == (@count_leading_to(place) > 0)
  }

  var weights: [Weight; place_count] = [0; place_count]
  for candidate in @routes { weights[candidate.place()] += @memory.weight(candidate) }
  weights
}

// The places that some route leads to, from the most suspected down. Ties are in map order.
pub fn Notebook.suspects(self) -> List<Place> {
  // No route's end is left out, so the herd's place is always a suspect.
  claim every candidate in @routes { result.has(candidate.place()) }
  claim every place in result { @count_leading_to(place) > 0 }
  claim every i in 0..result.size, j in 0..i {
    @weight_leading_to(result[j]) >= @weight_leading_to(result[i])
  }

  // Exact ties are in map order, which is alphabetical.
  claim every i in 0..result.size, j in 0..i {
    if @weight_leading_to(result[j]) == @weight_leading_to(result[i]) { result[j] < result[i] }
  }

  weights = @suspicions()
  terrain.all_places().filter(place => weights[place] > 0).sorted_by(place => -weights[place])
}
