// Slips, questions that cost no time, and the ways to type a place.
import server/scenarios
import /src/fixtures { first_night, looks_along_trail, looks_at_one_path }
import /src/fixtures { no_such_place, not_a_command }
import /src/guide
import /src/main { transcript, with_game }
import /src/read_back { after }

const cave_question = "Which cave will you search? (search A/D/G/O/P/S/W/Y)"

table Slip     | line: Str  | answer: Str {
  far          | "walk a"   | "No path leads there from here."
  retreat      | "back m"   | "The herd won't tread the same path twice."
  open_pasture | "hide"     | "There's no cave here to hide in."
  misspelled   | "w sparta" | "No place on the map has that name."
  apollos      | "look m n" | "You can't do that now."
  blank        | ""         | "That isn't a command."
  map          | "map"      | "Meadow  >>>>>> Nettle"
  routes       | "routes n" | "2 routes to Nettle:"
  help         | "help"     | "You are Hermes."
}

test "a slip or a question is answered, and costs Hermes no time" with scenarios {
  slip = each(Slip.all)
  with_game(() => {
    printed = transcript(:hermes, ["walk n", slip.line, "quit"])
    expect printed.split_text("Your move?").list()[2].contains(slip.answer)
    expect not printed.contains("== Hour 3")
  })
}

test "Apollo's slips cost him neither a look nor his search" with scenarios {
  with_game(() => {
    early: List<Str> = ["look f g", "search sage", "walk n"]
    late: List<Str> = ["search thyme", "look m n", "search sage"]
    printed = transcript(:apollo, early + looks_along_trail + late)
    expect printed.contains("No path joins Fern and Gorse.")
    expect printed.contains("Thyme is a pasture, and the herd is in a cave.")
    expect printed.count(guide.not_now) == 3
    expect printed.count("\nApollo inspects") == 6
    expect printed.ends_with("Apollo wins!\n")
  })
}

test "at dawn, a cave can be asked about and searched by its whole name" with scenarios {
  set_time_limit(120s)
  with_game(() => {
    printed = transcript(:apollo, looks_at_one_path + ["routes Sage Cave", "search Sage Cave"])
    expect printed.contains(")\n154 routes to Sage:\n")
    expect printed.ends_with("Apollo searches Sage Cave, and finds his cattle. Apollo wins!\n")
    expect printed == transcript(:apollo, looks_at_one_path + ["routes sage", "search sage"])
    expect printed == transcript(:apollo, looks_at_one_path + ["routes sage", "s s CAVE"])
  })
}

test "Hermes can drive the herd to a cave by its whole name" with scenarios {
  set_time_limit(120s)
  with_game(() => {
    expect transcript(:hermes, ["walk nettle", "back Olive Cave", "hide"])
      == transcript(:hermes, first_night)
    expect transcript(:hermes, ["walk nettle", "walk Olive Cave", "hide"])
      .contains("\nHermes walks the herd from Nettle to Olive.\n")
  })
}

test "either end of a path can be called a cave" with scenarios {
  line = each("look Nettle Olive Cave", "look Olive Cave Nettle", "l Nettle-Olive Cave")
  with_game(() => {
    expect transcript(:apollo, [line, "quit"])
      .contains(")\nApollo inspects Nettle-Olive: cool prints pointing to Nettle (hours 1-3).\n")
  })
}

test "the word cave names no place, and makes no slip right" with scenarios {
  set_time_limit(120s)
  slips: List<(Str, Str)> = [
    ("search nettle cave", "Nettle is a pasture, and the herd is in a cave."),
    ("search cave", no_such_place),
    ("routes cave", no_such_place),
    ("search zeus cave", no_such_place),
    ("search sage c", not_a_command),
    ("search sage cave cave", not_a_command),
    ("look sage cave", not_a_command),
    ("hide cave", not_a_command),
  ]
  with_game(() => {
    printed = transcript(:apollo, looks_at_one_path + slips.map(slip => slip.0) + ["quit"])
    expect after(printed, "{cave_question}\n").lines()
      == slips.flat_map(slip => [slip.1, cave_question])
  })
}

test "a chart's brackets are no part of a cave's name" with scenarios {
  set_time_limit(120s)
  with_game(() => {
    printed = transcript(:apollo, looks_at_one_path + ["search [Sage]", "quit"])
    expect after(printed, "{cave_question}\n") == "{no_such_place}\n{cave_question}\n"
  })
}

fn typed_in_match(line: Str) -> Text { transcript(:hermes, [line, "quit"], nights: 2) }

test "a dash counts as a space, except beside score" with scenarios {
  with_game(() => {
    expect typed_in_match("-score").contains(")\n{not_a_command}\nThe herd is at Meadow.")
    expect typed_in_match("map -") == typed_in_match("map")
    expect typed_in_match("-help") == typed_in_match("help")
    expect typed_in_match("walk-nettle")
      .contains(")\nHermes walks the herd from Meadow to Nettle.\n")
  })
}
