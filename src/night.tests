import ./fixtures { at, back, sample_land, walk }

fn night_after(orders: [Order]) -> Night {
  var night = Night(sample_land())
  for order in orders { night.pass_hour(order) }
  night
}

test "each move leaves one hoofprint, and waiting leaves none" {
  expect night_after([walk('N'), back('O'), :wait, :wait]).ground == [
    Hoofprint { heel: at('M'), toe: at('N'), hour: 1 },
    Hoofprint { heel: at('O'), toe: at('N'), hour: 2 },
  ]
}

test "every map can be played" (seed: u64) { expect not Night(terrain.generate(seed)).is_dawn() }
