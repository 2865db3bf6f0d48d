// These tests run the real main on a simulated machine.
import server/scenarios { run_command }
import ./terrain
import ./chart
import ./fixtures { first_night, second_night, third_night, three_nights }
import ./fixtures { looks_along_trail, looks_at_one_path, won_as_apollo }
import ./read_back { after, caption, dawn_table }

// All that some whole games print.
const single_night: [u8] = embed "../test/watch-7.txt"
const watched_match: [u8] = embed "../test/watch-7-three-nights.txt"
const match_as_hermes: [u8] = embed "../test/hermes-7-three-nights.txt"
const match_as_apollo: [u8] = embed "../test/apollo-78-two-nights.txt"

pub fn with_game(scene: fn()) { scenarios.run(main, autostart: false, scene) }

// Plays until the game ends or is quit, and returns what was printed. With no role or no count of
// nights, that's left off the command line. Seed 7 makes the map that fixtures.tests shows.
pub fn transcript(role: Role?, typed: [Str], nights: Int? = none, seed: u64 = 7) -> Text {
  var arguments = "{role?.name else ""} --seed {seed}"
  if nights is some(count) { arguments.add(" --nights {count}") }
  outcome = run_command(arguments, input: typed.join("\n"))
  expect outcome.exit_code == 0 and outcome.stderr == ""
  outcome.stdout
}

test "the seed is printed, and one that isn't a whole number is refused" with scenarios {
  with_game(() => {
    expect transcript(:watch, []).starts_with("THE BACKWARD CATTLE (seed 7)\n")
    expect run_command("watch --seed -1").exit_code == 2
    expect run_command("watch --seed 18446744073709551616").exit_code == 2
    expect run_command("zeus").exit_code == 2
  })
}

test "Hermes is asked only when the herd is ready, and his trail is printed at dawn"
    with scenarios {
  with_game(() => {
    printed = transcript(:hermes, ["back nettle", "w o", "hide"])
    expect printed.count("Your move?") == 3
    expect printed.contains("The herd is at Olive. Your move? (walk J/T, back J/T, hide)\n")
    expect printed.count("\nApollo inspects") == 6
    expect printed.contains("K ---- L ---- M ~>~> N >>>>[O]")
    expect printed.ends_with(" wins!\n")
  })
}

test "a move that would leave the herd in the open is refused, and Hermes is asked again"
    with scenarios {
  with_game(() => {
    printed = transcript(:hermes, ["b n", "b i", "b h", "b c", "b b", "w b", "w a"])
    expect printed.count("That way, the herd couldn't reach a cave by dawn.\n") == 1
    expect printed.contains("== Hour 9 of 10 ==") and printed.contains("   9  walked C to B")
  })
}

test "input that ends in the middle of a game is reported" with scenarios {
  with_game(() => {
    outcome = run_command("hermes --seed 7", input: "walk n\n")
    expect outcome.exit_code == 1
    expect outcome.stderr == "backward-cattle: the input ended before the game did\n"
    expect run_command("--seed 7").exit_code == 1
  })
}

test "Apollo wins by searching the right cave, and loses otherwise" with scenarios {
  with_game(() => {
    won = transcript(:apollo, looks_along_trail + ["search sage"])
    expect won.contains("Meadow-Nettle: cool prints pointing to Meadow (hours 1-3).\n")
    expect won.ends_with("Apollo searches Sage Cave, and finds his cattle. Apollo wins!\n")
    expect transcript(:apollo, looks_along_trail + ["search olive"])
      .ends_with("The cattle are in Sage Cave. Hermes wins!\n")
  })
}

test "an Apollo who quits, or whose input ends, is shown nothing after the question"
    with scenarios {
  looks = each(0, 3, 6)
  with_game(() => {
    typed = looks_along_trail[..looks]
    printed = transcript(:apollo, typed + ["quit"])
    expect printed.ends_with(
      if looks < 6 { "(look PLACE PLACE)\n" } else { "(search A/D/G/O/P/S/W/Y)\n" }
    )

    ended = run_command("apollo --seed 7", input: typed.join("\n"))
    expect ended.exit_code == 1 and ended.stdout == printed
  })
}

test "the seed that was printed and the same commands give the same game" with scenarios {
  role = each(Role.all)
  with_game(() => {
    // Whatever the map, these are six looks and a search, or moves that are sooner or later legal.
    tries = terrain.all_places()
      .flat_map(place => ["w {terrain.initial(place)}", "s {terrain.initial(place)}", "l m n"])
    typed = "{tries.join("\n")}\nhide\n".repeat(10)
    first = run_command(role.name, input: typed)
    expect first.exit_code == 0 and first.stdout.ends_with(" wins!\n")

    seed = first.stdout.lines()[0].trim_prefix("THE BACKWARD CATTLE (seed ").trim_suffix(")")
    expect run_command("{role.name} --seed {seed}", input: typed) == first
  })
}

test "with no role, the player is asked for one" with scenarios {
  with_game(() => {
    printed = transcript(none, ["zeus", "Apollo", "quit"])
    expect printed.count("Which part will you play?") == 2
    expect printed.contains("You are Apollo.")
    expect not transcript(none, ["quit"]).contains("== Hour")
  })
}

test "a match of one night is a plain game, and there can't be more than nine" with scenarios {
  with_game(() => {
    expect transcript(:watch, []) == single_night.utf8()
    expect transcript(:watch, [], nights: 1) == single_night.utf8()
    for count in ["0", "10", "two", "-1"] {
      outcome = run_command("watch --seed 7 --nights {count}")
      expect outcome.exit_code == 2 and outcome.stdout == "" and outcome.stderr.contains("--nights")
    }
  })
}

// The lines that a match adds to its nights.
fn match_lines(printed: Str) -> List<Text> {
  printed.lines()
    .filter(
      line => line.starts_with("=== ")
        or line.starts_with("Score: ")
        or line.starts_with("Apollo remembers")
        or line.ends_with(" the match.")
        or line == "The match is drawn."
    )
    .map(line => Text(line))
}

test "a match gives the rules and asks for the role once, and its first night is a plain game"
    with scenarios {
  set_time_limit(120s)
  with_game(() => {
    printed = transcript(none, ["hermes"] + first_night + ["quit"], nights: 3)
    for once in [guide.rules, "Which part will you play?", "You are Hermes."] {
      expect printed.count(once) == 1
    }

    plain = after(transcript(:hermes, first_night), "== Hour 1 ")
    expect plain.contains("Apollo searches Dew Cave") and plain.ends_with("Hermes wins!\n")
    expect after(printed, "== Hour 1 ").starts_with("{plain}Score: Hermes 1, Apollo 0.\n")
  })
}

test "quitting or running out of input stops the whole match, with no result" with scenarios {
  set_time_limit(120s)
  with_game(() => {
    typed = first_night + second_night
    printed = transcript(:hermes, typed + ["quit"] + third_night, nights: 3)
    expect printed.count("Score: ") == 2 and printed.ends_with(")\n")
    expect printed.contains("=== Night 3 of 3 (seed 9) ===")
    expect match_lines(printed).last() == "Apollo remembers 1 early backward night."

    ended = run_command("hermes --seed 7 --nights 3", input: typed.join("\n"))
    expect ended.exit_code == 1 and ended.stdout == printed
  })
}

test "each verdict is scored once, and the last score decides the match" with scenarios {
  set_time_limit(120s)
  with_game(() => {
    lines = transcript(:watch, [], nights: 3).lines()
    var hermes = 0, apollo = 0
    for i, line in lines {
      if not line.ends_with(" wins!") { continue }
      if line.ends_with("Hermes wins!") { hermes += 1 } else { apollo += 1 }
      expect lines[i + 1] == "Score: Hermes {hermes}, Apollo {apollo}."
    }

    expect hermes + apollo == 3 and lines.count(line => line.starts_with("Score: ")) == 3
    expect lines.last() == "{if hermes > apollo { "Hermes" } else { "Apollo" }} takes the match."
  })
}

test "the map of seed 0 follows that of the largest seed" with scenarios {
  set_time_limit(120s)
  with_game(() => {
    printed = transcript(:watch, [], nights: 2, seed: u64.max_value())
    expect printed.contains("\n=== Night 1 of 2 (seed 18446744073709551615) ===\n")
    expect after(printed, "\n=== Night 2 of 2 (seed 0) ===\n")
      .contains(chart.draw(terrain.generate(0), :wide).join("\n"))
  })
}

// The routes, the suspect and the truth in one hour of the first dawn table that's printed.
fn thoughts(printed: Str, hour: Int) -> (Int, Text, Text) {
  row = dawn_table(printed)[hour - 1]
  (row.routes, row.suspected, row.truth)
}

test "Apollo remembers each dawn's style, and weighs the next night's routes by it" with scenarios {
  set_time_limit(120s)
  with_game(() => {
    printed = transcript(:hermes, three_nights, nights: 3)
    expect match_lines(printed)
        .filter(line => line.starts_with("===") or line.contains("remembers"))
      == [
        "=== Night 1 of 3 (seed 7) ===",
        "=== Night 2 of 3 (seed 8) ===",
        "Apollo remembers 1 early backward night.",
        "=== Night 3 of 3 (seed 9) ===",
        "Apollo remembers 1 early forward night.",
        "Apollo remembers 1 early backward night.",
      ]

    second = after(printed, "=== Night 2")
    expect thoughts(second, 3) == (70, "Ivy 11%", "Kestrel 6%")
    expect thoughts(second, 4) == (202, "Ivy 23%", "Kestrel 12%")
    expect thoughts(after(printed, "=== Night 3"), 4) == (224, "Sage 26%", "Olive 13%")

    alone = transcript(:hermes, second_night, seed: 8)
    expect thoughts(alone, 3) == thoughts(second, 3)
    expect thoughts(alone, 4) is (202, "Thyme 9%", _)
  })
}

test "a player who is Apollo sees weights on his chart, and plain counts of routes" with scenarios {
  set_time_limit(120s)
  with_game(() => {
    printed = transcript(:apollo, won_as_apollo + ["quit"], nights: 2)
    expect match_lines(printed)[1..] == [
      "Score: Hermes 0, Apollo 1.",
      "=== Night 2 of 2 (seed 8) ===",
      "Apollo remembers 1 late backward night.",
    ]

    places: List<Str> = ["Olive", "Yarrow", "Thyme", "Meadow"]
    hour_5 = "Apollo lifts his torch. By now the herd could have taken 530 routes."
    weighted = after(after(printed, "=== Night 2"), hour_5)
    expect places.map(place => caption(weighted, place)) == ["9%", "9%", "6%", "6%"]

    alone = after(transcript(:apollo, ["quit"], seed: 8), hour_5)
    expect places.map(place => caption(alone, place)) == ["8%", "8%", "8%", "5%"]
  })
}

// The column of the second dawn's table that says what Hermes did.
fn second_trail(printed: Str) -> List<Text> {
  dawn_table(after(printed, "=== Night 2")).map(row => row.deed)
}

test "the computer's second trail is the same however Apollo plays, and the match is decided"
    with scenarios {
  set_time_limit(120s)
  (look, is_right) = each(("look meadow nettle", true), ("look meadow reed", false))
  with_game(() => {
    cave = fixtures.trail_for(8, night: 2).place()
    other = terrain.generate(8).caves.first_where(each => each != cave) else panic("one cave")
    search = "search {terrain.name(if is_right { cave } else { other })}"
    printed = transcript(:apollo, won_as_apollo + List.filled(6, look) + [search[..]], nights: 2)
    expect second_trail(printed) == second_trail(transcript(:watch, [], nights: 2))
    expect printed.ends_with(
      if is_right {
        "Apollo wins!\nScore: Hermes 0, Apollo 2.\nApollo takes the match.\n"
      } else {
        "Hermes wins!\nScore: Hermes 1, Apollo 1.\nThe match is drawn.\n"
      }
    )
  })
}

test "nor does it depend on who won the first night, or on the length of the match" with scenarios {
  set_time_limit(120s)
  with_game(() => {
    search = "search {terrain.name(terrain.generate(8).caves[0])}"
    typed = looks_along_trail + ["search olive"] + looks_at_one_path + [search[..], "quit"]
    expect second_trail(transcript(:apollo, typed, nights: 9))
      == second_trail(transcript(:watch, [], nights: 2))
  })
}

const warning = "The percentages expect a repeat, but Hermes draws each night's style at random.\n"
  + "Only 100% is sure.\n"

test "on a later night, a player who is Apollo is warned that 97% may be wrong" with scenarios {
  set_time_limit(120s)
  with_game(() => {
    won: List<Str> = ["l h m", "l h i", "l c h", "l b g", "l b c", "l b g", "s g"]
    lost: List<Str> = ["l h m", "l g h", "l c h", "l i j", "l e j", "l g l", "s a"]
    printed = transcript(:apollo, won + lost, nights: 2, seed: 78)
    second = after(printed, "\n=== Night 2 of 2 (seed 79) ===\n")
    expect second.starts_with("Apollo remembers 1 late backward night.\n{warning}\n== Hour 1 ")
    expect second.contains("\n36 routes left. Most suspected: Alder 97%, Ivy 3%.\n\n== Dawn ==")
    expect second.ends_with(
      "The cattle are in Ivy Cave. Hermes wins!\nScore: Hermes 1, Apollo 1.\nThe match is drawn.\n"
    )

    expect printed.count(warning) == 1
    expect printed == match_as_apollo.utf8()
  })
}

test "a watcher is warned between what Apollo remembers and each later map" with scenarios {
  set_time_limit(120s)
  with_game(() => {
    printed = transcript(:watch, [], nights: 3)
    for (seed, remembered) in [(8, "1 late backward night"), (9, "2 late backward nights")] {
      map = chart.draw(terrain.generate(u64(seed)), :wide).join("\n")
      expect printed.contains("\nApollo remembers {remembered}.\n{warning}{map}\n")
    }

    expect printed.count(warning) == 2
    expect printed == watched_match.utf8()
  })
}

test "a player who is Hermes picks his own style, so his match has no warning" with scenarios {
  set_time_limit(120s)
  with_game(() => {
    printed = transcript(:hermes, three_nights, nights: 3)
    expect not printed.contains(warning)
    expect printed == match_as_hermes.utf8()
  })
}
