import /test/silent_night
import ./fixtures { at, back, between, night_after, play_out, route_of, sample_land, walk }
import ./route { Order }
import ./style { Style }

test "two different trails get the same looks until one shows a difference" {
  var north = night_after([walk('H'), walk('C'), walk('B'), walk('A')])
  var west = night_after([walk('L'), walk('K'), walk('F'), walk('A')])
  var same_looks = 0
  while not north.is_dawn() {
    north.pass_hour(:wait)
    west.pass_hour(:wait)
    path = choose_path(north.notes)
    expect choose_path(west.notes) == path
    same_looks += 1
    if north.look(path) != west.look(path) { break }
  }

  expect same_looks >= 2
}

test "with his last look, Apollo settles which of two caves it is" {
  for cave in ['A', 'G'] {
    var game = night_after([back('N'), :wait, back('I'), :wait, back('H')])
    for (path, order) in [
      (between('H', 'I'), Order.wait),
      (between('H', 'I'), back('C')),
      (between('C', 'H'), Order.wait),
      (between('C', 'H'), walk('B')),
      (between('B', 'C'), walk(cave)),
    ] {
      _ = game.look(path)
      game.pass_hour(order)
    }

    expect game.notes.suspects() == [at('A'), at('G')]
    _ = game.look(choose_path(game.notes))
    expect choose_cave(game.notes) == at(cave)
  }
}

// Guessing would find one herd in eight.
test "between the computer's players, Apollo usually finds tracks, and either may win" {
  set_time_limit(120s)
  var found = 0, tracked = 0
  for seed in 0..60 {
    game = play_out(seed)
    expect game.notes.clues.size == 6
    expect game.land.has_cave(choose_cave(game.notes))
    if choose_cave(game.notes) == game.trail.place() { found += 1 }
    if game.notes.clues.any(clue => clue.finding != :bare) { tracked += 1 }
  }

  expect 33 <= found <= 54
  expect tracked >= 50
}

test "of the caves that the most routes lead to, Apollo searches the first in the alphabet" {
  var game = night_after([back('N'), :wait, back('I'), :wait, back('H')])
  for order in [Order.wait, back('C'), :wait, walk('B'), walk('G')] {
    _ = game.look(game.ground[game.ground.size - 1].path())
    game.pass_hour(order)
  }

  expect game.notes.routes_to(at('A')).size == game.notes.routes_to(at('G')).size
  expect choose_cave(game.notes) == at('A')
}

const to_olive: List<Order> = [walk('N'), walk('O')]

// Hermes walks to Olive and hides there. Returns the cave that Apollo searches.
fn search_after_dull_night(remembered: [Style]) -> Place {
  choose_cave(silent_night.against_computer(sample_land(), route_of(to_olive), remembered).notes)
}

test "Apollo looks for the habit that he remembers, and finds the herd" {
  expect search_after_dull_night([]) != at('O')
  expect search_after_dull_night([:early_forward]) == at('O')
}

test "Apollo searches the cave with the most weight, even if more routes lead to another" {
  game = silent_night.play(sample_land(), route_of(to_olive), [:early_forward], now => {
    if now.notes.hour == 5 { between('M', 'N') } else { between('A', 'B') }
  })

  notes = game.notes
  searched = choose_cave(notes)
  expect notes.land.caves.any(cave => notes.routes_to(cave).size > notes.routes_to(searched).size)
  expect notes.suspicions()[searched] == notes.suspicions().max()
}

test "Apollo can choose with every style remembered, when squared weights outgrow an i128" {
  set_time_limit(120s)
  game = night_after(to_olive + List.filled(8, Order.wait), Style.all + Style.all[..2])
  total = game.notes.suspicions().sum()
  expect total.checked_mul(total) is none
  expect game.land.paths.has(choose_path(game.notes))
}
