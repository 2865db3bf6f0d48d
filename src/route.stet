// How the herd may move. Hermes's true trail and each route that Apollo imagines obey these rules.
import ./terrain { Footpath, Land, Place, meadow, path_between }

// The hours of the night are 1 to 10, and dawn comes when the last one ends. 0 is dusk.
pub const last_hour = 10
pub type Hour = Int where 0 <= it <= last_hour

pub table Gait | hours: Int {
  forward      | 1
  backward     | 2
}

// One stretch of a route. Its hour is the one in which it began.
pub data Move { from: Place, to: Place, gait: Gait, hour: Hour }

pub fn Move.path(self) -> Footpath {
  claim result.joins(@from, @to)

  path_between(@from, @to)
}

pub fn Move.arrival_hour(self) -> Int { @hour + @gait.hours - 1 }

// What Hermes does with an hour. To wait is to finish a backward stretch, or to hide in a cave.
pub type Order = drive(to: Place, gait: Gait) | wait

// A herd that has stood still for an hour is hidden for the rest of the night.
pub type Stage = under_way | ready | hidden

pub type Refusal = night_is_over | not_ready | no_path | trodden | no_cave_here | no_cave_by_dawn

// All that the herd has done up to the end of `hour`.
pub type Route { pub readonly hour: Hour, pub readonly moves: List<Move> }
  // The herd leaves the meadow in the first hour.
  claim if @moves.first() is some(first) { first.from == meadow and first.hour == 1 }

  // Each move starts where the last one ended: an hour later, or two if that one was backward.
  claim every i in 1..@moves.size {
    @moves[i].from == @moves[i - 1].to
      and @moves[i].hour == @moves[i - 1].hour + if @moves[i - 1].gait == :backward { 2 } else { 1 }
  }

  claim every move in @moves { 1 <= move.hour <= @hour }
  claim if @moves.last() is some(move) { move.arrival_hour() == @hours_spent() }

// What all the stretches cost, including one that's under way.
pub spec fn Route.hours_spent(self) -> Int {
  @moves.sum(move => if move.gait == :backward { 2 } else { 1 })
}

pub fn Route.at_dusk() -> Route { Route { hour: 0, moves: [] } }

// Where the herd is, or where it's heading while it's under way.
pub fn Route.place(self) -> Place {
  claim result == if @moves.is_empty() { meadow } else { @moves[@moves.size - 1].to }

  @moves.last()?.to else meadow
}

pub fn Route.stage(self) -> Stage {
  claim (result == :under_way) == (@hours_spent() > @hour)
  claim (result == :ready) == (@hours_spent() == @hour)

  arrival_hour = @arrival_hour()
  if @hour < arrival_hour { :under_way } else if @hour == arrival_hour { :ready } else { :hidden }
}

// The herd's first hour in hiding, or none if it hasn't hidden yet.
pub fn Route.first_hidden_hour(self) -> Int? {
  if @stage() == :hidden { @arrival_hour() + 1 } else { none }
}

// The hour in which the latest stretch ends.
fn Route.arrival_hour(self) -> Int { @moves.last()?.arrival_hour() else 0 }

pub fn Route.has_trodden(self, path: Footpath) -> Bool { @moves.any(move => move.path() == path) }

// Returns why Hermes can't spend the next hour on this order, or none if he can.
pub fn Route.refusal(self, land: Land, order: Order) -> Refusal? {
  // Other claims call this and can_hide_by_dawn, and would say nothing where either didn't return.
  claim terminates
  claim never panics except ["deep recursion"]

  if @obstacle(land, order) is some(reason) { return reason }
  if @after(order).can_hide_by_dawn(land) { none } else { :no_cave_by_dawn }
}

// The rules for one hour, as the player is told them.
pub spec fn Route.may_begin(self, land: Land, order: Order) -> Bool {
  @hour < 10 and match order {
    :wait => @hours_spent() > @hour or land.caves.has(@place())
    :drive(to, _) => @hours_spent() == @hour and any path in land.paths {
      path.joins(@place(), to) and every move in @moves { not path.joins(move.from, move.to) }
    }
  }
}

// An order is allowed just when it keeps those rules and leaves a way to a cave. If any more were
// refused, Apollo would overlook a route that the tracks allow.
pub proof fn refusals_follow_the_rules(trail: Route, land: Land, order: Order) {
  claim if trail.refusal(land, order) returns reason {
    (reason is none) == (trail.may_begin(land, order) and trail.after(order).can_hide_by_dawn(land))
  }

  // The search for a cave misses no way.
  claim if trail.refusal(land, order) returns none
      and trail.can_hide_by_dawn(land) returns can_hide {
    can_hide
  }
}

pub fn Route.legal_orders(self, land: Land) -> List<Order> {
  claim every order: Order { result.has(order) == (@refusal(land, order) is none) }
  claim result.all_distinct(order => order)

  // Hermes is never left without a move.
  claim if @hour < last_hour and @can_hide_by_dawn(land) { result.size > 0 }

  @nearby_orders(land).filter(order => @refusal(land, order) is none)
}

// Returns the route as it is an hour later.
pub fn Route.after(self, order: Order) -> Route {
  require @hour < last_hour
  require order is :wait or @stage() == :ready
  claim result.hour == @hour + 1
  claim result.moves == match order {
    :drive(to, gait) => @moves + [Move { from: @place(), to, gait, hour: result.hour }]
    :wait => @moves
  }

  hour = @hour + 1
  var moves = copy @moves
  if order is :drive(to, gait) { moves.push(Move { from: @place(), to, gait, hour }) }
  Route { hour, moves }
}

// Returns every route that this one could have become an hour later.
pub fn Route.continuations(self, land: Land) -> List<Route> {
  claim every order: Order {
    if @refusal(land, order) is none { result.has(@after(order)) }
  }

  claim every next in result { next.follows(self) }
  claim every next in result { next.continues(self, land) }
  claim result.all_distinct(next => next)
  claim every next in result { next.earlier_moves() == @moves }

  @legal_orders(land).map(order => @after(order))
}

// For each hour from dusk to dawn, every route that Hermes could have taken by then.
pub fn all_by_hour(land: Land) -> List<List<Route>> {
  var hours: List<List<Route>> = [[Route.at_dusk()]]
  for hour in 0..last_hour {
    hours.push(hours[hour].flat_map(candidate => candidate.continuations(land)))
  }

  hours
}

// It's an hour later than `earlier`, and any move that it adds was begun in that hour.
pub spec fn Route.follows(self, earlier: Route) -> Bool {
  @hour == earlier.hour + 1
    and (every move in earlier.moves { @moves.has(move) })
    and (every move in @moves { earlier.moves.has(move) or move.hour == @hour })
}

// The moves that it had an hour ago.
pub spec fn Route.earlier_moves(self) -> [Move] {
  if @moves.last() is some(move) and move.hour == @hour {
    @moves[..@moves.size - 1]
  } else {
    @moves
  }
}

// It's what `earlier` becomes by one order that the rules allow.
pub spec fn Route.continues(self, earlier: Route, land: Land) -> Bool {
  any order: Order {
    earlier.refusal(land, order) is none and self == earlier.after(order)
  }
}

pub fn Route.is_in_cave(self, land: Land) -> Bool {
  // A herd that has only just arrived counts, and one that's still on its way doesn't.
  claim result == (@hours_spent() <= @hour and land.caves.has(@place()))

  @stage() != :under_way and land.has_cave(@place())
}

pub fn Route.can_hide_by_dawn(self, land: Land) -> Bool {
  decreases last_hour - @hour
  claim terminates
  claim never panics except ["deep recursion"]
  claim if @hour == last_hour { result == @is_in_cave(land) }
  claim if @hour < last_hour and result {
    any order: Order { @refusal(land, order) is none }
  }

  if @hour == last_hour { return @is_in_cave(land) }
  @nearby_orders(land)
    .any(order => @obstacle(land, order) is none and @after(order).can_hide_by_dawn(land))
}

// The reasons to refuse an order that take no looking ahead.
fn Route.obstacle(self, land: Land, order: Order) -> Refusal? {
  if @hour == last_hour { return :night_is_over }
  match order {
    :wait if @stage() == :under_way or land.has_cave(@place()) => none
    :wait => :no_cave_here
    :drive(_, _) if @stage() != :ready => :not_ready
    :drive(to, _) if not land.has_path(@place(), to) => :no_path
    :drive(to, _) if @has_trodden(path_between(@place(), to)) => :trodden
    :drive(_, _) => none
  }
}

// Waiting comes first, so that a search for a cave stops at the first one that it meets.
fn Route.nearby_orders(self, land: Land) -> List<Order> {
  claim result.has(:wait)
  claim result.all_distinct(order => order)
  claim every to: Place, gait: Gait {
    if land.has_path(@place(), to) { result.has(:drive(to, gait)) }
  }

  var orders: List<Order> = [:wait]
  neighbors = land.neighbors(@place())
  for at, to in neighbors {
    invariant every done in neighbors[..at] {
      orders.has(:drive(done, :forward)) and orders.has(:drive(done, :backward))
    }

    orders.push_unique(:drive(to, :forward))
    orders.push_unique(:drive(to, :backward))
  }

  orders
}
