// The report that ends a game: the true trail beside Apollo's suspicions.
import unicode
import ./chart
import ./contest { Outcome }
import ./night { Night }
import ./notebook { Notebook }
import ./route { Hour, Route, last_hour }
import ./terrain { Place, initial, name }
import ./tracks { Clue }
import ./words

const left_column_width = 40

pub fn report(game: Night, searched: Place) -> Text {
  require game.is_dawn()

  // The verdict is on the real trail, and the cave that Apollo really chose.
  claim before words.verdict(told) { told.trail == game.trail and told.searched == searched }
  claim words.verdict called

  verdict = words.verdict(Outcome { trail: game.trail, searched })
  [charts(game), timeline(game), reckoning(game.notes), verdict].join("\n\n")
}

fn charts(game: Night) -> Text {
  var left: List<Text> = ["  THE TRUE TRAIL", ""], right: List<Text> = ["  APOLLO'S SUSPICIONS", ""]
  left += chart.draw(game.land, :narrow, chart.trail_overlay(game.trail))
  right += chart.draw(game.land, :narrow, chart.suspicion_overlay(game.notes))
  left.extend(["", "  >> walked   ~> walked backward"])
  right.extend(["", "  >> prints found   x none found"])
  side_by_side(left, right)
}

fn side_by_side(left: [Text], right: [Text]) -> Text {
  require left.size == right.size

  List
    .filled_by(left.size, i => Text((left[i].pad_end(left_column_width) + right[i]).trim_end()))
    .join("\n")
}

// Apollo's thoughts in each hour are worked out again from his memory and his clues.
fn timeline(game: Night) -> Text {
  var rows: List<List<Text>> = [["Hour", "Hermes", "Apollo found", "Routes", "Suspected", "Truth"]]
  var notes = Notebook(game.land, game.notes.memory)
  for hour in 1..=last_hour {
    notes = notes.an_hour_later()
    clue = game.notes.clues.first_where(each => each.hour == hour)
    if clue is some(found) { notes = notes.with_clue(found) }

    (deed, true_place) = deed_in_hour(game.trail, hour)
    rows.push([
      "{hour}",
      deed,
      if clue is some(found) { brief(found) } else { "" },
      notes.routes.size.with_commas(),
      suspicion_of(notes, notes.suspects()[0]),
      suspicion_of(notes, true_place),
    ])
  }

  unicode.format_table(rows, [:right, :left, :left, :right]).trim_end()
}

// Returns what Hermes did in an hour, and the place that his route then led to.
fn deed_in_hour(trail: Route, hour: Hour) -> (Text, Place) {
  move =
    trail.moves.last_where(each => each.hour <= hour) else panic("the herd moves in the first hour")
  stretch = "{initial(move.from)} to {initial(move.to)}"
  deed: Text = match move.gait {
    _ if hour > move.arrival_hour() => "hid in {initial(move.to)}"
    :forward => "walked {stretch}"
    :backward if hour == move.hour => "backed {stretch}"
    :backward => "still backing"
  }

  (deed, move.to)
}

fn brief(clue: Clue) -> Text {
  path = "{initial(clue.path.low)}-{initial(clue.path.high)}"
  match clue.finding {
    :bare => "{path} nothing"
    :prints(toward, age) => "{path} {age}, to {initial(toward)}"
  }
}

fn suspicion_of(notes: Notebook, place: Place) -> Text {
  weights = notes.suspicions()
  "{name(place)} {words.share(weights[place], weights.sum())}"
}

fn reckoning(notes: Notebook) -> Text {
  if notes.routes.size == 1 {
    return "The tracks left Apollo just one route: the true one."
  }

  "The true trail is one of the {words.route_count(notes.routes.size)} that Apollo still thought possible."
}
