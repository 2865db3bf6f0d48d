import ./fixtures { at, back, route_of, sample_land, walk }

fn refusal_after(orders: [Order], next: Order) -> Refusal? {
  route_of(orders).refusal(sample_land(), next)
}

test "a backward stretch takes two hours, and a forward one takes one" {
  expect route_of([back('N'), :wait, walk('I'), walk('D')]).moves == [
    Move { from: at('M'), to: at('N'), gait: :backward, hour: 1 },
    Move { from: at('N'), to: at('I'), gait: :forward, hour: 3 },
    Move { from: at('I'), to: at('D'), gait: :forward, hour: 4 },
  ]
  expect refusal_after([back('N')], walk('I')) == :not_ready
}

test "the herd keeps to the paths, and treads each only once" {
  expect refusal_after([], walk('A')) == :no_path
  expect refusal_after([], walk('M')) == :no_path
  expect refusal_after([walk('H')], walk('G')) == :no_path
  expect refusal_after([walk('H')], back('M')) == :trodden
  expect refusal_after([walk('H'), walk('I'), walk('N')], walk('M')) is none
}

test "the herd stops only in a cave, and then for good" {
  expect refusal_after([], :wait) == :no_cave_here
  expect refusal_after([walk('N'), walk('O')], :wait) is none
  expect refusal_after([walk('N'), walk('O'), :wait], walk('J')) == :not_ready
}

test "a move is refused if dawn would find the herd in the open" {
  eight_hours: List<Order> = [
    back('N'),
    :wait,
    back('I'),
    :wait,
    back('H'),
    :wait,
    back('C'),
    :wait,
  ]
  expect refusal_after(eight_hours, back('B')) == :no_cave_by_dawn
  expect refusal_after(eight_hours, back('D')) is none
  expect refusal_after(eight_hours + [walk('B')], back('A')) == :no_cave_by_dawn
  expect refusal_after(eight_hours + [walk('B')], walk('A')) is none
  expect refusal_after(eight_hours + [walk('B'), walk('A')], :wait) == :night_is_over
}

test "any legal orders lead to a cave at dawn" (seed: u64, choices: [u8; 10]) {
  land = terrain.generate(seed)
  var trail = Route.at_dusk()
  for choice in choices {
    orders = trail.legal_orders(land)
    trail = trail.after(orders[Int(choice) % orders.size])
  }

  expect land.caves.has(trail.place())
  expect trail.moves.sum(move => if move.gait == :backward { 2 } else { 1 }) <= 10
  expect Set.of(trail.moves.map(move => move.path())).size == trail.moves.size
}
