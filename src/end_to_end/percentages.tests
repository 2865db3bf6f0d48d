// How Apollo's memory changes the percentages, and the warning that they may mislead.
import server/scenarios
import /src/chart
import /src/fixtures { first_night, second_night, three_nights, won_as_apollo }
import /src/main { transcript, with_game }
import /src/read_back { after, caption, dawn_table, match_lines }
import /src/terrain

// All that three whole matches print.
const watched_match: [u8] = embed "../../test/watch-7-three-nights.txt"
const match_as_hermes: [u8] = embed "../../test/hermes-7-three-nights.txt"
const match_as_apollo: [u8] = embed "../../test/apollo-78-two-nights.txt"

// The routes, the suspect and the truth in one hour of the first dawn table that's printed.
fn thoughts(printed: Str, hour: Int) -> (Int, Text, Text) {
  row = dawn_table(printed)[hour - 1]
  (row.routes, row.suspected, row.truth)
}

test "Apollo remembers each dawn's style, and weighs the next night's routes by it" with scenarios {
  set_time_limit(120s)
  with_game(() => {
    printed = transcript(:hermes, three_nights, nights: 3)
    expect match_lines(printed)
        .filter(line => line.starts_with("===") or line.contains("remembers"))
      == [
        "=== Night 1 of 3 (seed 7) ===",
        "=== Night 2 of 3 (seed 8) ===",
        "Apollo remembers 1 early backward night.",
        "=== Night 3 of 3 (seed 9) ===",
        "Apollo remembers 1 early forward night.",
        "Apollo remembers 1 early backward night.",
      ]

    second = after(printed, "=== Night 2")
    expect thoughts(second, 3) == (70, "Ivy 11%", "Kestrel 6%")
    expect thoughts(second, 4) == (202, "Ivy 23%", "Kestrel 12%")
    expect thoughts(after(printed, "=== Night 3"), 4) == (224, "Sage 26%", "Olive 13%")

    alone = transcript(:hermes, second_night, seed: 8)
    expect thoughts(alone, 3) == thoughts(second, 3)
    expect thoughts(alone, 4) is (202, "Thyme 9%", _)
  })
}

test "a player who is Apollo sees weights on his chart, and plain counts of routes" with scenarios {
  set_time_limit(120s)
  with_game(() => {
    printed = transcript(:apollo, won_as_apollo + ["quit"], nights: 2)
    expect match_lines(printed)[1..] == [
      "Score: Hermes 0, Apollo 1.",
      "=== Night 2 of 2 (seed 8) ===",
      "Apollo remembers 1 late backward night.",
    ]

    places: List<Str> = ["Olive", "Yarrow", "Thyme", "Meadow"]
    hour_5 = "Apollo lifts his torch. By now the herd could have taken 530 routes."
    weighted = after(after(printed, "=== Night 2"), hour_5)
    expect places.map(place => caption(weighted, place)) == ["9%", "9%", "6%", "6%"]

    alone = after(transcript(:apollo, ["quit"], seed: 8), hour_5)
    expect places.map(place => caption(alone, place)) == ["8%", "8%", "8%", "5%"]
  })
}

test "routes lists places in order of weight, but with plain counts" with scenarios {
  set_time_limit(120s)
  with_game(() => {
    printed = transcript(:hermes, first_night + ["b l", "b k", "routes", "quit"], nights: 2)
    listed = printed.lines().filter(line => line.contains(" routes to "))
    expect listed.size == 23
    expect listed[..5] == [
      "  12 routes to Ivy, such as M > H > I",
      "  10 routes to Willow, such as M > N > S > R > W",
      "  8 routes to Kestrel, such as M > H > G > F > K",
      "  8 routes to Quince, such as M > L > K > P > Q",
      "  18 routes to Thyme, such as M > N > O > T",
    ]
  })
}

const warning = "The percentages expect a repeat, but Hermes draws each night's style at random.\n"
  + "Only 100% is sure.\n"

test "on a later night, a player who is Apollo is warned that 97% may be wrong" with scenarios {
  set_time_limit(120s)
  with_game(() => {
    won: List<Str> = ["l h m", "l h i", "l c h", "l b g", "l b c", "l b g", "s g"]
    lost: List<Str> = ["l h m", "l g h", "l c h", "l i j", "l e j", "l g l", "s a"]
    printed = transcript(:apollo, won + lost, nights: 2, seed: 78)
    second = after(printed, "\n=== Night 2 of 2 (seed 79) ===\n")
    expect second.starts_with("Apollo remembers 1 late backward night.\n{warning}\n== Hour 1 ")
    expect second.contains("\n36 routes left. Most suspected: Alder 97%, Ivy 3%.\n\n== Dawn ==")
    expect second.ends_with(
      "The cattle are in Ivy Cave. Hermes wins!\nScore: Hermes 1, Apollo 1.\nThe match is drawn.\n"
    )

    expect printed.count(warning) == 1
    expect printed == match_as_apollo.utf8()
  })
}

test "a watcher is warned between what Apollo remembers and each later map" with scenarios {
  set_time_limit(120s)
  with_game(() => {
    printed = transcript(:watch, [], nights: 3)
    for (seed, remembered) in [(8, "1 late backward night"), (9, "2 late backward nights")] {
      map = chart.draw(terrain.generate(u64(seed)), :wide).join("\n")
      expect printed.contains("\nApollo remembers {remembered}.\n{warning}{map}\n")
    }

    expect printed.count(warning) == 2
    expect printed == watched_match.utf8()
  })
}

test "a player who is Hermes picks his own style, so his match has no warning" with scenarios {
  set_time_limit(120s)
  with_game(() => {
    printed = transcript(:hermes, three_nights, nights: 3)
    expect not printed.contains(warning)
    expect printed == match_as_hermes.utf8()
  })
}
