// Memory catches a Hermes who keeps hiding early or midway, and costs a late one little.
// It takes 600 nights, so it's a script, which is built with optimization.
import random
import /src/apollo
import /src/route { Route, last_hour }
import /src/style { Style }
import /src/terrain { Land }
import ./silent_night

const match_count = 50

fn escapes(land: Land, trail: Route, remembered: [Style]) -> Bool {
  apollo.choose_cave(silent_night.against_computer(land, trail, remembered).notes) != trail.place()
}

// How many first nights and fifth nights Hermes wins, if he always drives a trail of this style.
fn wins(style: Style) -> (Int, Int) {
  var rng = random.new(Int(style)), firsts = 0, fifths = 0
  for seed in 0..match_count {
    land = terrain.generate(u64(seed))
    trails = route.all_by_hour(land)[last_hour].filter(trail => Style.of(trail) == style)
    trail = rng.choice(trails) else panic("these maps allow every style")
    if escapes(land, trail, []) { firsts += 1 }
    if escapes(land, trail, [style; 4]) { fifths += 1 }
  }

  (firsts, fifths)
}

fn main() {
  for style in Style.all {
    (firsts, fifths) = wins(style)
    is_as_told = if style is :late_forward | :late_backward {
      firsts * 4 >= match_count and fifths * 3 >= firsts * 2
    } else {
      firsts * 2 >= match_count and fifths * 10 <= match_count
    }

    if not is_as_told {
      panic("{style.phrase} won {firsts} first nights and {fifths} fifth nights of {match_count}")
    }
  }
}
