import ./command
import ./fixtures { at, back, between, night_after, route_of, walk }

expect share(0, 7) == "0%" and share(7, 7) == "100%"
expect share(1, 3) == "33%" and share(2, 3) == "67%"
expect share(1, 1000) == "<1%" and share(999, 1000) == ">99%"

test "a share is the nearest percentage, but is 0% or 100% only when that's exact" {
  for total in 1..=250 {
    for count in 0..=total {
      shown = share(count, total)
      expect (shown == "0%") == (count == 0) and (shown == "100%") == (count == total)
      if shown.trim_suffix("%").to_int() is some(percent) {
        expect (percent * total - 100 * count).abs() * 2 <= total
      } else {
        expect shown == if count * 2 < total { "<1%" } else { ">99%" }
        expect min(count, total - count) * 200 <= total
      }
    }
  }
}

test "each hour of a trail is told" {
  orders: List<route.Order> = [walk('N'), back('O'), :wait, :wait]
  expect [1, 2, 3, 4].map(hour => latest_hour(route_of(orders[..hour]))) == [
    "Hermes walks the herd from Meadow to Nettle.",
    "Hermes backs the herd from Nettle to Olive. The prints point to Nettle.",
    "The herd shuffles on backward, and reaches Olive.",
    "The herd lies hidden in Olive Cave.",
  ]
}

test "Apollo wins only by searching the herd's cave" {
  trail = route_of([walk('N'), walk('O')])
  expect verdict(Outcome { trail, searched: at('O') })
    == "Apollo searches Olive Cave, and finds his cattle. Apollo wins!"
  expect verdict(Outcome { trail, searched: at('S') })
    == "Apollo searches Sage Cave, and finds only bats.\nThe cattle are in Olive Cave. Hermes wins!"
}

fn clue_text(hour: route.Hour, finding: tracks.Finding) -> Text {
  clue(Clue { hour, path: between('O', 'N'), finding })
}

test "a clue says in which hours its prints may have been made" {
  expect clue_text(7, :bare) == "Nettle-Olive: no prints by hour 7"
  expect clue_text(7, :prints(at('O'), :fresh))
    == "Nettle-Olive: fresh prints pointing to Olive (hours 6-7)"
  expect clue_text(7, :prints(at('N'), :cool))
    == "Nettle-Olive: cool prints pointing to Nettle (hours 3-5)"
  expect clue_text(6, :prints(at('N'), :stale))
    == "Nettle-Olive: stale prints pointing to Nettle (hour 1)"
}

test "the possible routes are listed for one place, or by example for all" {
  notes = night_after([walk('N'), walk('O')]).notes
  expect routes(notes, at('O')).lines()[..3]
    == ["2 routes to Olive:", "  M > N > O", "  M > N ~> O"]
  expect routes(notes, at('A')) == "No possible route leads to Alder."

  summary = routes(notes, none).lines()
  expect summary[0] == "  4 routes to Ivy, such as M > H > I"
  expect summary.has("  1 route to Nettle: M ~> N")
}

test "a long list of routes is cut short, and says how many it left out" {
  notes = night_after([walk('N'), walk('O'), :wait, :wait, :wait]).notes
  lines = routes(notes, at('O')).lines()
  expect lines[13] == "  and {notes.routes.count(each => each.place() == at('O')) - 12} more"
}

test match_result {
  Score { hermes: 2, apollo: 1 } => "Hermes takes the match."
  Score { hermes: 0, apollo: 2 } => "Apollo takes the match."
  Score { hermes: 4, apollo: 4 } => "The match is drawn."
}

test "a night opens with the styles that Apollo remembers, in their own order" {
  remembered: List<Style> = [
    :late_backward,
    :late_forward,
    :midway_backward,
    :early_forward,
    :midway_forward,
    :early_forward,
  ]
  expect opening(Round { night: 7, nights: 9 }, 13, remembered).trim().lines() == [
    "=== Night 7 of 9 (seed 13) ===",
    "Apollo remembers 2 early forward nights.",
    "Apollo remembers 1 midway forward night.",
    "Apollo remembers 1 midway backward night.",
    "Apollo remembers 1 late forward night.",
    "Apollo remembers 1 late backward night.",
  ]
}

// The part of a sentence that's between two others.
fn part(sentence: Str, before: Str, after: Str) -> Text {
  rest = sentence.cut_text(before).1 else panic("the sentence has changed")
  rest.cut_text(after).0
}

test "a place or a path can be typed just as a sentence has it" (seed: u64, searched: Place) {
  set_time_limit(120s)
  trail = fixtures.trail_for(seed)
  var names = List<(Text, Place)>()
  names.push((part(verdict(Outcome { trail, searched }), "searches ", ","), searched))

  lost = verdict(Outcome { trail, searched: terrain.meadow })
  names.push((part(lost, "cattle are in ", "."), trail.place()))
  if trail.stage() == :hidden {
    names.push((part(latest_hour(trail), " in ", "."), trail.place()))
  }

  for made in trail.moves {
    names.push((part(move(made), " to ", "."), made.to))
    path = part(inspection(Clue { hour: 10, path: made.path(), finding: :bare }), "inspects ", ":")
    expect command.parse("look {path}") == :look(made.path())
  }

  for (printed, place) in names {
    expect command.parse("walk {printed}") == :drive(place, :forward)
    expect command.parse("back {printed}") == :drive(place, :backward)
    expect command.parse("search {printed}") == :search(place)
    expect command.parse("routes {printed}") == :routes(place)
    expect command.parse("look {printed} {printed}") == :look(terrain.path_between(place, place))
  }
}
