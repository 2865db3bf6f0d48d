import ./fixtures { trail_for }

test "a seed always gives the same trail" (seed: u64) { expect trail_for(seed) == trail_for(seed) }

test "he uses both gaits, and makes at least four moves" {
  trails = List.filled_by(50, seed => trail_for(u64(seed)))
  expect trails.all(trail => trail.moves.size >= 4)
  for gait in route.Gait.all {
    expect trails.count(trail => trail.moves.any(move => move.gait == gait)) >= 40
  }
}
