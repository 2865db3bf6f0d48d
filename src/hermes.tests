import ./fixtures { trail_for }
import ./contest

fn Hermes.plan(self) -> Route? {
  :follower(plan) = self else return none
  plan
}

test "a seed always gives the same trail" (seed: u64) { expect trail_for(seed) == trail_for(seed) }

test "on a first night Hermes uses both gaits, and makes at least four moves" {
  trails = List.filled_by(50, seed => trail_for(u64(seed)))
  expect trails.all(trail => trail.moves.size >= 4)
  for gait in route.Gait.all {
    expect trails.count(trail => trail.moves.any(move => move.gait == gait)) >= 40
  }
}

test "on a later night Hermes drives the trail that he drew" (
  seed: u64,
  night: contest.NightCount,
) {
  set_time_limit(120s)
  plan = Hermes.for_night(night, seed, terrain.generate(seed)).plan()
  expect plan == if night == 1 { none } else { trail_for(seed, night) }
}

test "Hermes draws only among the styles that the map allows" {
  // The cave is five paths away, so no trail is early, and a backward one hides in hour 7 at best.
  way: List<Place> = [12, 13, 14, 9, 4, 3]
  land = Land {
    paths: List.filled_by(5, i => terrain.path_between(way[i], way[i + 1])),
    caves: [3],
  }

  styles = List.filled_by(90, seed => {
    Style.of(Hermes.for_night(2, u64(seed), land).plan() else panic("there's no plan"))
  })

  for style in Style.all {
    count = styles.count(each => each == style)
    is_allowed = style is :midway_forward | :midway_backward | :late_backward
    expect if is_allowed { 18 <= count <= 42 } else { count == 0 }
  }
}

test "Hermes may draw any trail of a style" {
  trails = route.all_by_hour(fixtures.sample_land())[10]
    .filter(trail => Style.of(trail) == :early_backward)
  var rng = random.new(1)
  expect Set.of(List.filled_by(1000, _ => draw_trail(edit rng, trails))) == Set.of(trails)
}
