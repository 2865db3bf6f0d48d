// Draws the map as lines of text.
import ./notebook { Notebook }
import ./route { Route }
import ./terrain { Footpath, Land, Place, place_count, side }
import ./words

// A wide chart has whole names. Two narrow ones, with initials, fit side by side in 80 columns.
pub table Scale | place_width: Size | path_width: Size {
  wide          | 9                 | 6
  narrow        | 3                 | 4
}

type Mark = bare | arrow(toward: Place) | backward_arrow(toward: Place)

// What's written on a chart: a caption under some places, and a mark on some paths.
pub type Overlay { captions: Map<Place, Text> = Map(), marks: Map<Footpath, Mark> = Map() }

// The way that the herd really went.
pub fn trail_overlay(trail: Route) -> Overlay {
  var overlay = Overlay {}
  overlay.captions[trail.place()] = "herd"
  for move in trail.moves {
    overlay.marks[move.path()] = match move.gait {
      :forward => :arrow(move.to)
      :backward => :backward_arrow(move.to)
    }
  }

  overlay
}

// What Apollo last saw on each path, and each place's share of his suspicion.
pub fn suspicion_overlay(notes: Notebook) -> Overlay {
  var overlay = Overlay {}
  weights = notes.suspicions()
  for place, weight in weights {
    if weight > 0 { overlay.captions[place] = words.share(weight, weights.sum()) }
  }

  for clue in notes.clues {
    overlay.marks[clue.path] = match clue.finding {
      :bare => :bare
      :prints(toward, _) => :arrow(toward)
    }
  }

  overlay
}

// Hermes sees his own trail, and can watch Apollo's suspicions grow.
pub fn for_hermes(trail: Route, notes: Notebook) -> Text {
  var captions = suspicion_overlay(notes).captions
  edit here = captions.get(trail.place()) else panic("the true route is always possible")
  here = "* {here} *"
  draw(notes.land, :wide, Overlay { captions, marks: trail_overlay(trail).marks }).join("\n")
}

// Apollo sees only what's in his notebook.
pub fn for_apollo(notes: Notebook) -> Text {
  var lines = draw(notes.land, :wide, suspicion_overlay(notes))
  for clue in notes.clues { lines.push("  {words.clue(clue)}") }
  lines.join("\n")
}

pub fn draw(land: Land, scale: Scale, overlay: Overlay = Overlay {}) -> List<Text> {
  var canvas = Canvas.new(scale)
  for path in land.paths {
    (x, y) = canvas.center(path.low)
    mark = overlay.marks.get(path)
    if path.high == path.low + 1 {
      canvas.write(x + scale.place_width / 2 + 1, y, across(path, mark, scale.path_width))
    } else {
      canvas.write_centered(x, y + 2, down(path, mark))
    }
  }

  for place in 0..place_count {
    (x, y) = canvas.center(place)
    canvas.write_centered(x, y, label(land, place, scale))
    if overlay.captions.get(place) is some(caption) { canvas.write_centered(x, y + 1, caption) }
  }

  canvas.lines()
}

fn across(path: Footpath, mark: Mark?, width: Size) -> Text {
  match mark {
    none => "-".repeat(width)
    some(:bare) => "xx".pad_start(width / 2 + 1, '-').pad_end(width, '-')
    some(:arrow(toward)) => (if toward == path.high { ">" } else { "<" }).repeat(width)
    some(:backward_arrow(toward)) =>
      (if toward == path.high { "~>" } else { "<~" }).repeat(width / 2)
  }
}

fn down(path: Footpath, mark: Mark?) -> Str {
  match mark {
    none => "|"
    some(:bare) => "x"
    some(:arrow(toward)) => if toward == path.high { "v" } else { "^" }
    some(:backward_arrow(toward)) => if toward == path.high { "~v~" } else { "~^~" }
  }
}

fn label(land: Land, place: Place, scale: Scale) -> Text {
  name = match scale {
    :wide => terrain.name(place)
    :narrow => terrain.initial(place)
  }

  if land.has_cave(place) { "[{name}]" } else { name }
}

// Each row of places takes three lines: their names, their captions and the paths going down.
const lines_per_row = 3
const margin = 2

type Canvas { scale: Scale, rows: List<List<u8>> }

fn Canvas.new(scale: Scale) -> Canvas {
  width = side * (scale.place_width + scale.path_width) + margin
  Canvas { scale, rows: List.filled(side * lines_per_row - 1, List.filled(width, u8(' '))) }
}

fn Canvas.center(self, place: Place) -> (Int, Int) {
  step = @scale.place_width + @scale.path_width
  (margin + place % side * step + @scale.place_width / 2, place / side * lines_per_row)
}

fn Canvas.write(edit self, x: Int, y: Int, text: Str) {
  for offset, byte in text.bytes { @rows[y][x + offset] = byte }
}

fn Canvas.write_centered(edit self, x: Int, y: Int, text: Str) {
  @write(x - text.size / 2, y, text)
}

fn Canvas.lines(self) -> List<Text> { @rows.map(row => row.trim_end().utf8_lossy()) }
