import ./fixtures { back, route_of, sample_land, walk }

test "with nothing remembered, every route weighs 1" {
  memory = Memory(sample_land(), [])
  expect memory.weight(route_of([walk('N'), walk('O'), :wait])) == 1
  expect memory.weight(route_of([back('N')])) == 1
}

test "each remembered trail is one more vote, shared among the routes of its style" {
  weights = share_votes([2, 0, 0, 0, 3, 5], [:early_forward, :late_backward, :early_forward])

  // In tenths of a vote: 1 + 2 * 10 / 2 for early forward, 1 for late forward, and 1 + 10 / 5.
  tenth = weights[Int(Style.late_forward)]
  expect weights[Int(Style.early_forward)] == 11 * tenth
  expect weights[Int(Style.late_backward)] == 3 * tenth
}

test "a vote is lost in an hour when no route has its style" {
  memory = Memory(sample_land(), [:early_backward])
  expect memory.weight(route_of([walk('N'), back('O'), :wait]))
    == memory.weight(route_of([walk('N'), walk('O'), :wait]))
  expect memory.weight(route_of([walk('N'), back('O'), :wait, :wait]))
    > memory.weight(route_of([walk('N'), walk('O'), :wait, :wait]))
}

// Any map's routes are among those of a whole grid of caves, and more routes make larger weights.
test "weights have room for the longest match on any map" {
  set_time_limit(120s)
  places = terrain.all_places()
  across =
    places.filter(place => place % 5 < 4).map(place => terrain.path_between(place, place + 1))
  down = places.filter(place => place < 20).map(place => terrain.path_between(place, place + 5))
  for routes in route.all_by_hour(Land { paths: across + down, caves: places }) {
    counts = census(routes)
    for style in Style.all {
      weights = share_votes(counts, List.filled(8, style))
      total = Style.all.sum(each => weights[Int(each)] * counts[Int(each)])

      // A percentage multiplies a weight by 100, and the computer's Apollo by 1,000.
      expect total < i128.max_value() / 1000
    }
  }
}
