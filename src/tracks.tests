import ./fixtures { at }

fn move(from: Char, to: Char, gait: route.Gait) -> Move {
  Move { from: at(from), to: at(to), gait, hour: 1 }
}

test "walking backward leaves the tracks of walking forward the other way" {
  expect left_by(move('M', 'N', :forward)) == Hoofprint { heel: at('M'), toe: at('N'), hour: 1 }
  expect left_by(move('M', 'N', :backward)) == left_by(move('N', 'M', :forward))
}

test "tracks are fresh for two hours, cool for three, and then stale" {
  ground = [left_by(move('M', 'N', :backward))]
  ages = [Age.fresh, :fresh, :cool, :cool, :cool, :stale, :stale, :stale, :stale, :stale]
  for hours, age in ages {
    clue = inspect(ground, path_between(at('N'), at('M')), 1 + hours)
    expect clue.finding == :prints(at('M'), age)
  }

  expect inspect(ground, path_between(at('N'), at('O')), 5).finding == :bare
}
