// Two walks and `hide` usually beat the computer's Apollo once, but seldom twice in a match.
// It takes 400 nights, so it's a script, which is built with optimization.
import random
import /src/apollo
import /src/contest { Outcome }
import /src/route { Route }
import /src/terrain { Land, Place, meadow }
import ./silent_night

fn two_walks_to_a_cave(land: Land) -> List<[Place; 2]> {
  land.neighbors(meadow)
    .flat_map(via => land.neighbors(via).filter(to => land.has_cave(to)).map(cave => [via, cave]))
}

fn play(land: Land, walks: [Place], earlier: [Outcome]) -> Outcome {
  var trail = Route.at_dusk()
  for to in walks { trail = trail.after(:drive(to, :forward)) }
  game = silent_night.against_computer(land, trail, contest.styles_shown(earlier))
  Outcome { trail: game.trail, searched: apollo.choose_cave(game.notes) }
}

fn main() {
  var rng = random.new(8), firsts = List<Outcome>(), seconds = List<Outcome>()
  for seed in 0..200 {
    (first_land, second_land) = (terrain.generate(u64(seed)), terrain.generate(u64(seed + 1)))
    first_walks = rng.choice(two_walks_to_a_cave(first_land)) else continue
    second_walks = rng.choice(two_walks_to_a_cave(second_land)) else continue
    first = play(first_land, first_walks, [])
    seconds.push(play(second_land, second_walks, [first]))
    firsts.push(first)
  }

  (first_wins, second_wins) = (contest.score(firsts).hermes, contest.score(seconds).hermes)
  is_as_asked = firsts.size >= 190
    and 65 <= first_wins * 100 / firsts.size <= 85
    and second_wins * 4 <= seconds.size
  if not is_as_asked {
    panic("of {firsts.size}, Hermes won {first_wins} first nights and {second_wins} second nights")
  }
}
