// One night, from dusk to the verdict.
import server/scenarios
import /src/fixtures { looks_along_trail }
import /src/main { transcript, with_game }
import /src/read_back { after }

const watched_night: [u8] = embed "../../test/watch-7.txt"

test "Hermes is asked only when the herd is ready, and his trail is printed at dawn"
    with scenarios {
  with_game(() => {
    printed = transcript(:hermes, ["back nettle", "w o", "hide"])
    expect printed.count("Your move?") == 3
    expect printed.contains("The herd is at Olive. Your move? (walk J/T, back J/T, hide)\n")
    expect printed.count("\nApollo inspects") == 6
    expect printed.contains("K ---- L ---- M ~>~> N >>>>[O]")
    expect printed.ends_with(" wins!\n")
  })
}

test "a move that would leave the herd in the open is refused, and Hermes is asked again"
    with scenarios {
  with_game(() => {
    printed = transcript(:hermes, ["b n", "b i", "b h", "b c", "b b", "w b", "w a"])
    expect printed.count("That way, the herd couldn't reach a cave by dawn.\n") == 1
    expect printed.contains("== Hour 9 of 10 ==") and printed.contains("   9  walked C to B")
  })
}

test "Apollo wins by searching the right cave, and loses otherwise" with scenarios {
  with_game(() => {
    won = transcript(:apollo, looks_along_trail + ["search sage"])
    expect won.contains("Meadow-Nettle: cool prints pointing to Meadow (hours 1-3).\n")
    expect won.ends_with("Apollo searches Sage Cave, and finds his cattle. Apollo wins!\n")
    expect transcript(:apollo, looks_along_trail + ["search olive"])
      .ends_with("The cattle are in Sage Cave. Hermes wins!\n")
  })
}

test "a path that's inspected twice is marked as it was last seen, and both clues are listed"
    with scenarios {
  with_game(() => {
    printed = transcript(:apollo, ["l t y", "l t y", "quit"])

    // The chart's last line of marks ends with that of Thyme-Yarrow.
    expect after(printed, "== Hour 6 ").cut_text("Urn ").0.trim_end().ends_with(" x")
    expect after(printed, "== Hour 7 ").cut_text("Urn ").0.trim_end().ends_with(" ^")
    expect after(printed, "== Hour 7 ").lines().last_items(3) == [
      "  Thyme-Yarrow: no prints by hour 5",
      "  Thyme-Yarrow: fresh prints pointing to Thyme (hours 5-6)",
      "Which path will you inspect? (look PLACE PLACE)",
    ]
  })
}

test "a match of one night is a plain game" with scenarios {
  with_game(() => {
    expect transcript(:watch, []) == watched_night.utf8()
    expect transcript(:watch, [], nights: 1) == watched_night.utf8()
  })
}
