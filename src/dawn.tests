import ./fixtures { at, back, between, night_after, walk }

const expected: [u8] = embed "../test/dawn.txt"

test "the report sets the true trail beside Apollo's suspicions, hour by hour" {
  var game = night_after([walk('R'), walk('S'), walk('T'), back('O'), :wait])
  for path in [
    between('O', 'T'),
    between('M', 'R'),
    between('J', 'O'),
    between('N', 'O'),
    between('T', 'Y'),
  ] {
    _ = game.look(path)
    game.pass_hour(:wait)
  }

  _ = game.look(between('S', 'T'))
  expect (report(game, searched: at('O')) + "\n").bytes == expected
}
