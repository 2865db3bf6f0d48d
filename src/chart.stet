// Draws the map as lines of text.
import ./terrain { Land, Place, place_count, side }

// A wide chart has whole names. Two narrow ones, with initials, fit side by side in 80 columns.
pub table Scale | place_width: Size | path_width: Size {
  wide          | 9                 | 6
  narrow        | 3                 | 4
}

pub fn draw(land: Land, scale: Scale) -> List<Text> {
  var canvas = Canvas.new(scale)
  for path in land.paths {
    (x, y) = canvas.center(path.low)
    if path.high == path.low + 1 {
      canvas.write(x + scale.place_width / 2 + 1, y, "-".repeat(scale.path_width))
    } else {
      canvas.write(x, y + 2, "|")
    }
  }

  for place in 0..place_count {
    (x, y) = canvas.center(place)
    canvas.write_centered(x, y, label(land, place, scale))
  }

  canvas.lines()
}

fn label(land: Land, place: Place, scale: Scale) -> Text {
  name = match scale {
    :wide => terrain.name(place)
    :narrow => terrain.initial(place)
  }

  if land.has_cave(place) { "[{name}]" } else { name }
}

// Each row of places takes three lines: their names, their captions and the paths going down.
const lines_per_row = 3
const margin = 2

type Canvas { scale: Scale, rows: List<List<u8>> }

fn Canvas.new(scale: Scale) -> Canvas {
  width = side * (scale.place_width + scale.path_width) + margin
  Canvas { scale, rows: List.filled(side * lines_per_row - 1, List.filled(width, u8(' '))) }
}

fn Canvas.center(self, place: Place) -> (Int, Int) {
  step = @scale.place_width + @scale.path_width
  (margin + place % side * step + @scale.place_width / 2, place / side * lines_per_row)
}

fn Canvas.write(edit self, x: Int, y: Int, text: Str) {
  for offset, byte in text.bytes { @rows[y][x + offset] = byte }
}

fn Canvas.write_centered(edit self, x: Int, y: Int, text: Str) {
  @write(x - text.size / 2, y, text)
}

fn Canvas.lines(self) -> List<Text> { @rows.map(row => row.trim_end().utf8_lossy()) }
