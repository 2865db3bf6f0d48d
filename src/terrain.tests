expect all_places().map(place => initial(place)).join("") == "ABCDEFGHIJKLMNOPQRSTUVWXY"
expect name(meadow) == "Meadow"

test "a seed always gives the same map, and the next seed another" (seed: u32) {
  expect generate(seed) == generate(seed)
  expect generate(seed) != generate(u64(seed) + 1)
}

test "a map has eight caves, apart from each other and from the meadow" (seed: u64) {
  land = generate(seed)
  expect Set.of(land.caves).size == 8
  expect not land.has_cave(meadow)
  for place in land.caves + [meadow] {
    expect land.neighbors(place).all(neighbor => not land.has_cave(neighbor))
  }
}

test "paths join neighbors, reach every place and leave no dead end" (seed: u64) {
  land = generate(seed)
  expect Set.of(land.paths).size == 35
  expect land.paths.all(path => grid_distance(path.low, path.high) == 1)
  expect all_places().all(place => land.neighbors(place).size >= 2)

  var reached = Set.of([meadow])
  for _ in 0..place_count {
    for path in land.paths {
      if reached.has(path.low) or reached.has(path.high) { reached.extend([path.low, path.high]) }
    }
  }

  expect reached.size == place_count
}

test "a corner that's cut off isn't open country, though it has no dead end" {
  cut = [path_between(1, 2), path_between(6, 7), path_between(5, 10), path_between(6, 11)]
  land = Land { paths: grid_paths().filter(path => not cut.has(path)), caves: [] }
  expect not land.is_open_country()
}
