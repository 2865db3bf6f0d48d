// A match's nights, the computer's trails and the score.
import server/scenarios { run_command }
import /src/chart
import /src/fixtures { first_night, second_night, third_night }
import /src/fixtures { looks_along_trail, looks_at_one_path, won_as_apollo }
import /src/guide
import /src/main { transcript, with_game }
import /src/read_back { after, dawn_table, match_lines }
import /src/terrain

test "a match gives the rules and asks for the role once, and its first night is a plain game"
    with scenarios {
  set_time_limit(120s)
  with_game(() => {
    printed = transcript(none, ["hermes"] + first_night + ["quit"], nights: 3)
    for once in [guide.rules, "Which part will you play?", "You are Hermes."] {
      expect printed.count(once) == 1
    }

    plain = after(transcript(:hermes, first_night), "== Hour 1 ")
    expect plain.contains("Apollo searches Dew Cave") and plain.ends_with("Hermes wins!\n")
    expect after(printed, "== Hour 1 ").starts_with("{plain}Score: Hermes 1, Apollo 0.\n")
  })
}

test "the map of seed 0 follows that of the largest seed" with scenarios {
  set_time_limit(120s)
  with_game(() => {
    printed = transcript(:watch, [], nights: 2, seed: u64.max_value())
    expect printed.contains("\n=== Night 1 of 2 (seed 18446744073709551615) ===\n")
    expect after(printed, "\n=== Night 2 of 2 (seed 0) ===\n")
      .contains(chart.draw(terrain.generate(0), :wide).join("\n"))
  })
}

test "each verdict is scored once, and the last score decides the match" with scenarios {
  set_time_limit(120s)
  with_game(() => {
    lines = transcript(:watch, [], nights: 3).lines()
    var hermes = 0, apollo = 0
    for i, line in lines {
      if not line.ends_with(" wins!") { continue }
      if line.ends_with("Hermes wins!") { hermes += 1 } else { apollo += 1 }
      expect lines[i + 1] == "Score: Hermes {hermes}, Apollo {apollo}."
    }

    expect hermes + apollo == 3 and lines.count(line => line.starts_with("Score: ")) == 3
    expect lines.last() == "{if hermes > apollo { "Hermes" } else { "Apollo" }} takes the match."
  })
}

test "quitting or running out of input stops the whole match, with no result" with scenarios {
  set_time_limit(120s)
  with_game(() => {
    typed = first_night + second_night
    printed = transcript(:hermes, typed + ["quit"] + third_night, nights: 3)
    expect printed.count("Score: ") == 2 and printed.ends_with(")\n")
    expect printed.contains("=== Night 3 of 3 (seed 9) ===")
    expect match_lines(printed).last() == "Apollo remembers 1 early backward night."

    ended = run_command("hermes --seed 7 --nights 3", input: typed.join("\n"))
    expect ended.exit_code == 1 and ended.stdout == printed
  })
}

// The column of the second dawn's table that says what Hermes did.
fn second_trail(printed: Str) -> List<Text> {
  dawn_table(after(printed, "=== Night 2")).map(row => row.deed)
}

test "the computer's second trail is the same however Apollo plays, and the match is decided"
    with scenarios {
  set_time_limit(120s)
  (look, is_right) = each(("look meadow nettle", true), ("look meadow reed", false))
  with_game(() => {
    cave = fixtures.trail_for(8, night: 2).place()
    other = terrain.generate(8).caves.first_where(each => each != cave) else panic("one cave")
    search = "search {terrain.name(if is_right { cave } else { other })}"
    printed = transcript(:apollo, won_as_apollo + List.filled(6, look) + [search[..]], nights: 2)
    expect second_trail(printed) == second_trail(transcript(:watch, [], nights: 2))
    expect printed.ends_with(
      if is_right {
        "Apollo wins!\nScore: Hermes 0, Apollo 2.\nApollo takes the match.\n"
      } else {
        "Hermes wins!\nScore: Hermes 1, Apollo 1.\nThe match is drawn.\n"
      }
    )
  })
}

test "the computer's second trail is the same whoever won the first, in a match of any length"
    with scenarios {
  set_time_limit(120s)
  with_game(() => {
    search = "search {terrain.name(terrain.generate(8).caves[0])}"
    typed = looks_along_trail + ["search olive"] + looks_at_one_path + [search[..], "quit"]
    expect second_trail(transcript(:apollo, typed, nights: 9))
      == second_trail(transcript(:watch, [], nights: 2))
  })
}

test "on a later night, a player's herd waits unasked while it's under way or hidden"
    with scenarios {
  set_time_limit(120s)
  with_game(() => {
    printed = transcript(:hermes, first_night + ["b l", "b k", "hide"], nights: 2)
    second = after(printed, "=== Night 2")
    expect second.count("Your move?") == 3
    expect second.count("The herd shuffles on backward") == 2
    expect second.count("The herd lies hidden in Kestrel Cave.\n") == 6
    expect second.ends_with(
      "Apollo searches Kestrel Cave, and finds his cattle. Apollo wins!\n"
        + "Score: Hermes 1, Apollo 1.\nThe match is drawn.\n"
    )
  })
}
