import random
import ./fixtures { at, back, between, night_after, walk }
import ./memory { Memory }
import ./route { Gait, Move }
import ./style { Style }

const expected: [u8] = embed "../test/dawn.txt"

test "the report sets the true trail beside Apollo's suspicions, hour by hour" {
  var game = night_after([walk('R'), walk('S'), walk('T'), back('O'), :wait])
  for path in [
    between('O', 'T'),
    between('M', 'R'),
    between('J', 'O'),
    between('N', 'O'),
    between('T', 'Y'),
  ] {
    _ = game.look(path)
    game.pass_hour(:wait)
  }

  _ = game.look(between('S', 'T'))
  expect (report(game, searched: at('O')) + "\n").bytes == expected
}

// Plays a night at random, and returns how it stood at the end of each hour.
fn random_hours(seed: u64, remembered: [Style] = []) -> List<Night> {
  land = terrain.generate(seed)
  var rng = random.new(seed), game = Night(land, Memory(land, remembered)), hours = List<Night>()
  while not game.is_dawn() {
    game.pass_hour(rng.choice(game.trail.legal_orders(game.land)) else panic("Hermes is stuck"))
    if game.notes.may_look() {
      paths = if rng.chance(0.5) { game.ground.map(print => print.path()) } else { game.land.paths }
      _ = game.look(rng.choice(paths) else panic("there's no path"))
    }

    hours.push(game)
  }

  hours
}

fn place_named(word: Str) -> Place { at(Char(word[0])) }

// The cells of each of the table's rows, which has no cell for a look before hour 5.
fn table_rows(printed: Str) -> List<List<Text>> {
  lines = printed.lines()
  heading = lines.find_where(line => line.starts_with("Hour")) else panic("there's no table")
  lines[heading + 1..heading + 11].map(
    line => line.split_text("  ").filter(cell => not cell.is_blank()).map(cell => Text(cell.trim()))
  )
}

fn moves_in_table(printed: Str) -> List<Move> {
  table_rows(printed).filter_map(cells => {
    [verb, from, "to", to] = cells[1].words().list() else return none
    Move {
      from: place_named(from),
      to: place_named(to),
      gait: if verb == "backed" { :backward } else { :forward },
      hour: Hour(try cells[0].to_int()),
    }
  })
}

// Reads the arrows off the left-hand chart, where places are seven columns and three lines apart.
fn arrows_in_chart(printed: Str) -> List<(Place, Place, Gait)> {
  lines = printed.lines().map(line => line.pad_end(left_column_width))
  var arrows = List<(Place, Place, Gait)>()
  for place in terrain.all_places() {
    (x, y) = (3 + place % 5 * 7, 2 + place / 5 * 3)
    for (mark, other) in [
      (lines[y][x + 2..x + 6], place + 1),
      (lines[y + 2][x - 1..x + 2], place + 5),
    ] {
      gait: Gait = if mark.has('~') { :backward } else { :forward }
      if mark.has('>') or mark.has('v') { arrows.push((place, Place(other), gait)) }
      if mark.has('<') or mark.has('^') { arrows.push((Place(other), place, gait)) }
    }
  }

  arrows
}

test "the true trail can be read back from any report's table, and from its chart" (seed: u64) {
  game = random_hours(seed)[9]
  printed = report(game, searched: game.land.caves[0])
  expect moves_in_table(printed) == game.trail.moves

  arrows = arrows_in_chart(printed)
  expect arrows.size == game.trail.moves.size
  expect game.trail.moves.all(move => arrows.has((move.from, move.to, move.gait)))
}

// The report works these out again from his clues, and could drift from the real notebook.
test "each row of the table has what Apollo really thought in that hour" (seed: u64) {
  hours = random_hours(seed)
  for i, cells in table_rows(report(hours[9], searched: hours[9].land.caves[0])) {
    notes = hours[i].notes
    [count, suspected, truth] = cells.last_items(3) else panic("the row is too short")
    expect count.replace(",", "") == "{notes.routes.size}"
    for (cell, place) in [(suspected, notes.suspects()[0]), (truth, hours[i].trail.place())] {
      expect cell == "{name(place)} {words.share(notes.routes_to(place).size, notes.routes.size)}"
    }
  }
}

test "so it does on a later night, and the line after a look agrees with it" (
  seed: u64,
  remembered: [Style; 3],
) {
  set_time_limit(120s)
  hours = random_hours(seed, remembered)
  printed = report(hours[9], searched: hours[9].land.caves[0])
  for i, cells in table_rows(printed) {
    notes = hours[i].notes
    [count, suspected, truth] = cells.last_items(3) else panic("the row is too short")
    expect count.replace(",", "") == "{notes.routes.size}"
    expect words.suspicion(notes).contains(" left. Most suspected: {suspected}")

    total = notes.routes.sum(candidate => notes.memory.weight(candidate))
    for (cell, place) in [(suspected, notes.suspects()[0]), (truth, hours[i].trail.place())] {
      weight = notes.routes_to(place).sum(candidate => notes.memory.weight(candidate))
      expect cell == "{name(place)} {words.share(weight, total)}"
    }
  }
}

test "Apollo wins with just one of the eight caves, which is the herd's" (seed: u64) {
  game = random_hours(seed)[9]
  cave = game.trail.moves[game.trail.moves.size - 1].to
  expect game.land.caves.filter(each => words.verdict(game.trail, each).ends_with("Apollo wins!"))
    == [cave]
}

test "the report ends with the verdict on the cave that was searched" (seed: u64, choice: u8) {
  game = random_hours(seed)[9]
  searched = game.land.caves[Int(choice) % 8]
  expect report(game, searched).ends_with("\n\n{words.verdict(game.trail, searched)}")
}

// The places with 100% under them, on a chart whose first place is centered at this column.
fn certain_on_chart(picture: Str, left: Int, step: Int) -> List<Place> {
  lines = picture.split('\n').list()
  terrain.all_places().filter(place => {
    x = left + place % 5 * step
    lines[place / 5 * 3 + 1].pad_end(80)[x - 3..x + 4].contains("100%")
  })
}

test "wherever a place is shown at 100%, the true route leads to it" {
  set_time_limit(120s)
  remembered = each(List<Style>(), [:late_backward], [:early_forward, :early_forward])
  var certain_dawns = 0
  for seed in 0..12 {
    hours = random_hours(u64(seed), remembered)
    printed = report(hours[9], searched: hours[9].land.caves[0])
    for i, game in hours {
      here = game.trail.place()
      is_certain = game.notes.routes.all(candidate => candidate.place() == here)
      places: List<Place> = if is_certain { [here] } else { [] }
      expect certain_on_chart(chart.for_apollo(game.notes), 6, 15) == places
      expect certain_on_chart(chart.for_hermes(game.trail, game.notes), 6, 15) == places
      for text in [words.suspicion(game.notes), table_rows(printed)[i].join(" ")] {
        expect text.contains("100%") == is_certain
        expect text.count("100%") == text.count("{name(here)} 100%")
      }

      if game.is_dawn() {
        expect certain_on_chart(printed.lines()[2..].join("\n"), left_column_width + 3, 7) == places
        if is_certain { certain_dawns += 1 }
      }
    }
  }

  expect 0 < certain_dawns < 12
}
