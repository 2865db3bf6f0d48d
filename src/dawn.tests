import random
import /test/silent_night
import ./fixtures { at, back, between, night_after, walk }
import ./memory { Memory, Weight }
import ./read_back { caption, dawn_charts, dawn_table }
import ./route { Gait, Move }
import ./style { Style }
import ./terrain { Footpath }

const expected: [u8] = embed "../test/dawn.txt"

test "the report sets the true trail beside Apollo's suspicions, hour by hour" {
  var game = night_after([walk('R'), walk('S'), walk('T'), back('O'), :wait])
  for path in [
    between('O', 'T'),
    between('M', 'R'),
    between('J', 'O'),
    between('N', 'O'),
    between('T', 'Y'),
  ] {
    _ = game.look(path)
    game.pass_hour(:wait)
  }

  _ = game.look(between('S', 'T'))
  expect (report(game, searched: at('O')) + "\n").bytes == expected
}

// Half of the looks are aimed at the trail, since most paths are bare.
fn random_path(edit rng: random.Rng, game: Night) -> Footpath {
  paths = if rng.chance(0.5) { game.ground.map(print => print.path()) } else { game.land.paths }
  rng.choice(paths) else panic("there's no path")
}

// Plays a night at random, and returns how it stood at the end of each hour.
fn random_hours(seed: u64, remembered: [Style] = []) -> List<Night> {
  land = terrain.generate(seed)
  var rng = random.new(seed), trail = Route.at_dusk()
  while trail.hour < last_hour {
    trail = trail.after(rng.choice(trail.legal_orders(land)) else panic("Hermes is stuck"))
  }

  var game = Night(land, Memory(land, remembered)), hours = List<Night>()
  while not game.is_dawn() {
    silent_night.play_hour(edit game, trail, now => random_path(edit rng, now))
    hours.push(game)
  }

  hours
}

fn place_named(word: Str) -> Place { at(Char(word[0])) }

fn moves_in_table(printed: Str) -> List<Move> {
  dawn_table(printed).filter_map(row => {
    [verb, from, "to", to] = row.deed.words().list() else return none
    Move {
      from: place_named(from),
      to: place_named(to),
      gait: if verb == "backed" { :backward } else { :forward },
      hour: Hour(row.hour),
    }
  })
}

// Reads the arrows off the left-hand chart, where places are seven columns and three lines apart.
fn arrows_in_chart(printed: Str) -> List<(Place, Place, Gait)> {
  lines = dawn_charts(printed).0.lines()
  var arrows = List<(Place, Place, Gait)>()
  for place in terrain.all_places() {
    (x, y) = (3 + place % 5 * 7, place / 5 * 3)
    for (mark, other) in [
      (lines[y][x + 2..x + 6], place + 1),
      (lines[y + 2][x - 1..x + 2], place + 5),
    ] {
      gait: Gait = if mark.has('~') { :backward } else { :forward }
      if mark.has('>') or mark.has('v') { arrows.push((place, Place(other), gait)) }
      if mark.has('<') or mark.has('^') { arrows.push((Place(other), place, gait)) }
    }
  }

  arrows
}

test "the true trail can be read back from any report's table, and from its chart" (seed: u64) {
  game = random_hours(seed)[9]
  printed = report(game, searched: game.land.caves[0])
  expect moves_in_table(printed) == game.trail.moves

  arrows = arrows_in_chart(printed)
  expect arrows.size == game.trail.moves.size
  expect game.trail.moves.all(move => arrows.has((move.from, move.to, move.gait)))
}

// The report works each hour out again from Apollo's clues, and could drift from his real notebook.
fn expect_true_rows(hours: [Night], weigh: fn(Route) -> Weight) {
  for i, row in dawn_table(report(hours[9], searched: hours[9].land.caves[0])) {
    notes = hours[i].notes
    expect row.routes == notes.routes.size
    expect words.suspicion(notes).contains(" left. Most suspected: {row.suspected}")

    total = notes.routes.sum(weigh)
    cells = [(row.suspected, notes.suspects()[0]), (row.truth, hours[i].trail.place())]
    for (cell, place) in cells {
      expect cell == "{name(place)} {words.share(notes.routes_to(place).sum(weigh), total)}"
    }
  }
}

test "on a first night, each row of the table has what Apollo thought, with all routes equal" (
  seed: u64,
) {
  expect_true_rows(random_hours(seed), _ => 1)
}

test "on a later night, each row of the table has what Apollo thought, by his memory's weights" (
  seed: u64,
  remembered: [Style; 3],
) {
  set_time_limit(120s)
  hours = random_hours(seed, remembered)
  expect_true_rows(hours, candidate => hours[0].notes.memory.weight(candidate))
}

test "Apollo wins with just one of the eight caves, which is the herd's" (seed: u64) {
  game = random_hours(seed)[9]
  cave = game.trail.moves[game.trail.moves.size - 1].to
  winning = game.land.caves.filter(searched => {
    words.verdict(Outcome { trail: game.trail, searched }).ends_with("Apollo wins!")
  })

  expect winning == [cave]
}

test "the report ends with the verdict on the cave that was searched" (seed: u64, choice: u8) {
  game = random_hours(seed)[9]
  searched = game.land.caves[Int(choice) % 8]
  verdict = words.verdict(Outcome { trail: game.trail, searched })
  expect report(game, searched).ends_with("\n\n{verdict}")
}

// The places with 100% under them.
fn certain_places(picture: Str, label: fn(Place) -> Text) -> List<Place> {
  terrain.all_places().filter(place => caption(picture, label(place)).contains("100%"))
}

test "wherever a place is shown at 100%, the true route leads to it" {
  set_time_limit(120s)
  remembered = each(List<Style>(), [:late_backward], [:early_forward, :early_forward])
  var certain_dawns = 0
  for seed in 0..12 {
    hours = random_hours(u64(seed), remembered)
    printed = report(hours[9], searched: hours[9].land.caves[0])
    for i, game in hours {
      here = game.trail.place()
      is_certain = game.notes.routes.all(candidate => candidate.place() == here)
      places: List<Place> = if is_certain { [here] } else { [] }
      expect certain_places(chart.for_apollo(game.notes), name) == places
      expect certain_places(chart.for_hermes(game.trail, game.notes), name) == places

      row = dawn_table(printed)[i]
      for text in [words.suspicion(game.notes), "{row.suspected} {row.truth}"] {
        expect text.contains("100%") == is_certain
        expect text.count("100%") == text.count("{name(here)} 100%")
      }

      if game.is_dawn() {
        expect certain_places(dawn_charts(printed).1, initial) == places
        if is_certain { certain_dawns += 1 }
      }
    }
  }

  expect 0 < certain_dawns < 12
}
