// The computer's Apollo. He's given his notebook and nothing else, so he can't peek at the trail.
import big { Integer }
import ./memory { Weight }
import ./notebook { Notebook }
import ./route { Hour }
import ./terrain { Footpath, Place, place_count }
import ./tracks { Finding, Hoofprint }

const closing_in_hour = 9

// Agreement is a fraction, and is kept in thousandths.
const precision = 1000

// What one route would have left on the ground, where it leads, and how much it counts.
data Theory { ground: List<Hoofprint>, place: Place, weight: Weight }

// Picks the path that promises to tell him most.
pub fn choose_path(notes: Notebook) -> Footpath {
  claim notes.land.paths.has(result)

  theories = notes.routes.map(candidate => Theory {
    ground: candidate.moves.map(tracks.left_by),
    place: candidate.place(),
    weight: notes.memory.weight(candidate),
  })

  notes.land.paths.max_by(path => promise(theories, path, notes.hour))
    else panic("the map has no paths")
}

// Picks the place with the most weight, which at dawn is a cave.
pub fn choose_cave(notes: Notebook) -> Place {
  claim notes.count_leading_to(result) > 0
  claim every place: Place {
    notes.weight_leading_to(place) <= notes.weight_leading_to(result)
  }

  notes.suspects().first() else panic("the true route is always possible")
}

// Groups the theories by what he'd find on the path. For most of the night he wants light groups,
// which put him on the trail. Near dawn it matters more that each group agrees about where the herd
// is. With nothing left to learn, he'd rather look at tracks than at bare ground.
fn promise(theories: [Theory], path: Footpath, hour: Hour) -> (Weight, Weight, Weight, Bool) {
  var groups = Map<Finding, [Weight; place_count]>()
  for theory in theories {
    finding = tracks.inspect(theory.ground, path, hour).finding
    groups.get_or_insert(finding, [0; place_count])[theory.place] += theory.weight
  }

  var agreement: Weight = 0, sizes = List<Weight>()
  for _, weights in groups {
    size = weights.sum()
    sizes.push(size)
    if hour >= closing_in_hour {
      agreement += divide(sum_of_squares(weights).mul_int(precision), size).0
    }
  }

  // Every path has the same total, so dividing by it keeps them in the same order.
  (crowding, remainder) = divide(sum_of_squares(sizes), sizes.sum())
  (agreement, -crowding, -remainder, not groups.has(:bare))
}

// Late in a match, the square of a weight is too large for an i128.
fn sum_of_squares(weights: [Weight]) -> Integer {
  var sum = Integer.from_int(0)
  for weight in weights {
    if weight == 0 { continue }
    wide = Integer.from_i128(weight)
    sum = sum.add(wide.mul(wide))
  }

  sum
}

// Returns the quotient and the remainder.
fn divide(number: Integer, divisor: Weight) -> (Weight, Weight) {
  parts = number.div_rem_floor(Integer.from_i128(divisor)) else panic("every route has some weight")
  (some(quotient), some(remainder)) =
    (parts.quotient.to_i128(), parts.remainder.to_i128()) else panic("weights leave room for this")
  (quotient, remainder)
}
