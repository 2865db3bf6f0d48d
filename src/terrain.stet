// The map: a square grid of pastures and caves, with paths between most of the neighbors.
import random

pub const side = 5
pub const place_count = side * side
const cave_count = 8
const missing_path_count = 5

// Places are numbered in reading order.
pub type Place = Int where 0 <= it < place_count

// Apollo's meadow, in the middle of the map, where the herd is stolen.
pub const meadow: Place = 12

// Each name has its own initial, so a player can type just that.
const names: List<Text> = [
  "Alder", "Briar", "Clover", "Dew", "Elm",
  "Fern", "Gorse", "Heather", "Ivy", "Juniper",
  "Kestrel", "Laurel", "Meadow", "Nettle", "Olive",
  "Poplar", "Quince", "Reed", "Sage", "Thyme",
  "Urn", "Vine", "Willow", "Xanthe", "Yarrow",
]

pub fn all_places() -> List<Place> { List.filled_by(place_count, place => Place(place)) }

pub fn name(place: Place) -> Text { names[place] }

pub fn initial(place: Place) -> Text { names[place].first_bytes(1) }

// A path has no direction, so its ends are kept in order.
pub data Footpath { low: Place, high: Place } where low <= high

pub spec fn Footpath.joins(self, a: Place, b: Place) -> Bool {
  (@low == a and @high == b) or (@low == b and @high == a)
}

pub fn path_between(a: Place, b: Place) -> Footpath { Footpath { low: min(a, b), high: max(a, b) } }

pub data Land { paths: List<Footpath>, caves: List<Place> }

pub fn Land.has_cave(self, place: Place) -> Bool { @caves.has(place) }

pub fn Land.has_path(self, a: Place, b: Place) -> Bool { @paths.has(path_between(a, b)) }

pub fn Land.neighbors(self, place: Place) -> List<Place> {
  claim every other: Place { result.has(other) == @has_path(place, other) }

  @paths
    .filter(path => path.low == place or path.high == place)
    .map(path => if path.low == place { path.high } else { path.low })
}

pub fn generate(seed: u64) -> Land {
  var rng = random.stream(seed, 0)
  var land = Land { paths: grid_paths(), caves: scatter_caves(edit rng) }
  var candidates = grid_paths().filter(path => path.low != meadow and path.high != meadow)
  rng.shuffle(edit candidates)

  var missing = 0
  for candidate in candidates {
    thinner = Land { ..land, paths: land.paths.filter(path => path != candidate) }
    if missing < missing_path_count and thinner.is_open_country() {
      land = thinner
      missing += 1
    }
  }

  land
}

fn grid_paths() -> List<Footpath> {
  var paths = List<Footpath>()
  for place in all_places() {
    if place % side < side - 1 { paths.push(path_between(place, place + 1)) }
    if place + side < place_count { paths.push(path_between(place, place + side)) }
  }

  paths
}

fn grid_distance(a: Place, b: Place) -> Int {
  (a % side - b % side).abs() + (a / side - b / side).abs()
}

// No cave is next to the meadow or to another cave. An unlucky order runs out of room, and then
// it starts again.
fn scatter_caves(edit rng: random.Rng) -> List<Place> {
  loop {
    var candidates = all_places().filter(place => grid_distance(place, meadow) > 1)
    rng.shuffle(edit candidates)

    var caves = List<Place>()
    for place in candidates {
      if caves.all(cave => grid_distance(cave, place) > 1) { caves.push(place) }
      if caves.size == cave_count { return caves.sorted() }
    }
  }
}

// Every place can be reached, and none is a dead end. A cave with one path would be given away by
// any tracks on it, whichever way they pointed.
fn Land.is_open_country(self) -> Bool {
  var reached: List<Place> = [meadow], visited = 0
  while visited < reached.size {
    neighbors = @neighbors(reached[visited])
    if neighbors.size < 2 { return false }
    for neighbor in neighbors { reached.push_unique(neighbor) }
    visited += 1
  }

  reached.size == place_count
}
