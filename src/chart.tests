import ./terrain { path_between }

test "a chart shows the caves, and just the paths that there are" {
  land = Land { paths: [path_between(0, 1), path_between(1, 6)], caves: [1] }
  expect draw(land, :narrow).first_items(4)
    == ["   A ----[B]     C      D      E", "", "          |", "   F      G      H      I      J"]
  expect draw(land, :wide)[0]
    == "    Alder  ------ [Briar]        Clover           Dew            Elm"
}
