import ./fixtures { at, back, between, night_after, walk }

test "each move leaves one hoofprint, and waiting leaves none" {
  expect night_after([walk('N'), back('O'), :wait, :wait]).ground == [
    Hoofprint { heel: at('M'), toe: at('N'), hour: 1 },
    Hoofprint { heel: at('O'), toe: at('N'), hour: 2 },
  ]
}

test "every map can be played" (seed: u64) { expect not Night(terrain.generate(seed)).is_dawn() }

test "Apollo gets one look an hour, from the fifth" {
  var game = night_after([walk('N'), walk('I'), walk('H'), walk('C')])
  expect not game.notes.may_look()
  game.pass_hour(walk('B'))
  expect game.notes.may_look()
  _ = game.look(between('M', 'N'))
  expect not game.notes.may_look()
  game.pass_hour(walk('G'))
  expect game.notes.may_look()
}

test "backing into a cave looks just like walking out of it" {
  var leaving = night_after([back('N'), :wait, walk('O'), walk('T'), walk('Y')])
  var entering = night_after([walk('R'), walk('S'), walk('T'), back('O'), :wait])
  expect leaving.look(between('O', 'T')).finding == :prints(at('T'), :fresh)
  expect entering.look(between('O', 'T')).finding == :prints(at('T'), :fresh)
  expect leaving.notes == entering.notes
  expect entering.notes.suspects().has(at('O')) and entering.notes.suspects().has(at('Y'))
}

test "bare ground rules out the routes that crossed it, but not those that cross it later" {
  var game = night_after([walk('N'), walk('I'), walk('D'), walk('E'), walk('J')])
  expect game.look(between('J', 'O')).finding == :bare
  expect game.notes.routes.all(candidate => not candidate.has_trodden(between('J', 'O')))
  game.pass_hour(walk('O'))
  expect game.notes.routes.has(game.trail)
}
