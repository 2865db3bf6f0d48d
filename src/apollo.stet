// The computer's Apollo. He's given his notebook and nothing else, so he can't peek at the trail.
import ./notebook { Notebook }
import ./route { Hour }
import ./terrain { Footpath, Place, place_count }
import ./tracks { Finding, Hoofprint }

const closing_in_hour = 9

// Agreement is a fraction, and is kept in thousandths.
const precision = 1000

// What one route would have left on the ground, and where it leads.
data Theory { ground: List<Hoofprint>, place: Place }

// Picks the path that promises to tell him most.
pub fn choose_path(notes: Notebook) -> Footpath {
  claim notes.land.paths.has(result)

  theories = notes.routes.map(candidate => Theory {
    ground: candidate.moves.map(tracks.left_by),
    place: candidate.place(),
  })

  notes.land.paths.max_by(path => promise(theories, path, notes.hour))
    else panic("the map has no paths")
}

// Picks the place with the most weight, which at dawn is a cave.
pub fn choose_cave(notes: Notebook) -> Place {
  claim notes.count_leading_to(result) > 0
  claim every place: Place {
    notes.weight_leading_to(place) <= notes.weight_leading_to(result)
  }

  notes.suspects().first() else panic("the true route is always possible")
}

// Groups the theories by what he'd find on the path. For most of the night he wants small groups,
// which put him on the trail. Near dawn it matters more that each group agrees about where the herd
// is. With nothing left to learn, he'd rather look at tracks than at bare ground.
fn promise(theories: [Theory], path: Footpath, hour: Hour) -> (Int, Int, Bool) {
  var groups = Map<Finding, [Int; place_count]>()
  for theory in theories {
    finding = tracks.inspect(theory.ground, path, hour).finding
    groups.get_or_insert(finding, [0; place_count])[theory.place] += 1
  }

  var agreement = 0, crowding = 0
  for _, counts in groups {
    size = counts.sum()
    agreement += counts.sum(count => count * count) * precision / size
    crowding += size * size
  }

  (if hour >= closing_in_hour { agreement } else { 0 }, -crowding, not groups.has(:bare))
}
