import ./fixtures { back, between, night_after, route_of, sample_land, walk }
import ./terrain { path_between }

test "a chart shows the caves, and just the paths that there are" {
  land = Land { paths: [path_between(0, 1), path_between(1, 6)], caves: [1] }
  expect draw(land, :narrow).first_items(4)
    == ["   A ----[B]     C      D      E", "", "          |", "   F      G      H      I      J"]
  expect draw(land, :wide)[0]
    == "    Alder  ------ [Briar]        Clover           Dew            Elm"
}

test "a trail's arrows point the way that the herd went, whatever its gait" {
  trail = route_of([walk('N'), back('I'), :wait, back('H'), :wait, walk('M'), walk('L'), walk('G')])
  expect draw(sample_land(), :narrow, trail_overlay(trail))[3..7] == [
    "   F     [G]     H <~<~ I      J",
    "        herd",
    "   |      ^      v     ~^~     |",
    "   K ---- L <<<< M >>>> N ----[O]",
  ]
}

test "Apollo's arrows point the way that the prints do" {
  var game = night_after([back('N'), :wait, walk('O'), :wait, :wait])
  _ = game.look(between('M', 'N'))
  game.pass_hour(:wait)
  _ = game.look(between('K', 'L'))
  expect draw(game.land, :narrow, suspicion_overlay(game.notes))[6]
    == "   K -xx- L ---- M <<<< N ----[O]"
}
