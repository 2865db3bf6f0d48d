// Runs the real main on a simulated machine. The tests here are of starting and stopping it, and
// those in end_to_end/ use the same helpers to try the game itself.
import server/scenarios { run_command }
import ./fixtures { looks_along_trail }
import ./terrain

pub fn with_game(scene: fn()) { scenarios.run(main, autostart: false, scene) }

// Plays until the game ends or is quit, and returns what was printed. With no role or no count of
// nights, that's left off the command line. Seed 7 makes the map that fixtures.tests shows.
pub fn transcript(role: Role?, typed: [Str], nights: Int? = none, seed: u64 = 7) -> Text {
  var arguments = "{role?.name else ""} --seed {seed}"
  if nights is some(count) { arguments.add(" --nights {count}") }
  outcome = run_command(arguments, input: typed.join("\n"))
  expect outcome.exit_code == 0 and outcome.stderr == ""
  outcome.stdout
}

test "the seed is printed, and one that isn't a whole number is refused" with scenarios {
  with_game(() => {
    expect transcript(:watch, []).starts_with("THE BACKWARD CATTLE (seed 7)\n")
    expect run_command("watch --seed -1").exit_code == 2
    expect run_command("watch --seed 18446744073709551616").exit_code == 2
    expect run_command("zeus").exit_code == 2
  })
}

test "the seed that was printed and the same commands give the same game" with scenarios {
  role = each(Role.all)
  with_game(() => {
    // Whatever the map, these are six looks and a search, or moves that are sooner or later legal.
    tries = terrain.all_places()
      .flat_map(place => ["w {terrain.initial(place)}", "s {terrain.initial(place)}", "l m n"])
    typed = "{tries.join("\n")}\nhide\n".repeat(10)
    first = run_command(role.name, input: typed)
    expect first.exit_code == 0 and first.stdout.ends_with(" wins!\n")

    seed = first.stdout.lines()[0].trim_prefix("THE BACKWARD CATTLE (seed ").trim_suffix(")")
    expect run_command("{role.name} --seed {seed}", input: typed) == first
  })
}

test "a match can't have fewer nights than one, or more than nine" with scenarios {
  with_game(() => {
    for count in ["0", "10", "two", "-1"] {
      outcome = run_command("watch --seed 7 --nights {count}")
      expect outcome.exit_code == 2 and outcome.stdout == "" and outcome.stderr.contains("--nights")
    }
  })
}

test "with no role, the player is asked for one" with scenarios {
  with_game(() => {
    printed = transcript(none, ["zeus", "Apollo", "quit"])
    expect printed.count("Which part will you play?") == 2
    expect printed.contains("You are Apollo.")
    expect not transcript(none, ["quit"]).contains("== Hour")
  })
}

test "the role is asked for until one is given, and then the game is the same" with scenarios {
  with_game(() => {
    question = "Which part will you play? (hermes, apollo, watch, quit)\n"
    printed = transcript(none, ["help", "", "W"])
    expect printed.count(question) == 3 and printed.replace(question, "") == transcript(:watch, [])
    expect transcript(none, ["  QUIT "]).count(question) == 1
  })
}

test "input that ends in the middle of a game is reported" with scenarios {
  with_game(() => {
    outcome = run_command("hermes --seed 7", input: "walk n\n")
    expect outcome.exit_code == 1
    expect outcome.stderr == "backward-cattle: the input ended before the game did\n"
    expect run_command("--seed 7").exit_code == 1
  })
}

test "an Apollo who quits, or whose input ends, is shown nothing after the question"
    with scenarios {
  looks = each(0, 3, 6)
  with_game(() => {
    typed = looks_along_trail[..looks]
    printed = transcript(:apollo, typed + ["quit"])
    expect printed.ends_with(
      if looks < 6 { "(look PLACE PLACE)\n" } else { "(search A/D/G/O/P/S/W/Y)\n" }
    )

    ended = run_command("apollo --seed 7", input: typed.join("\n"))
    expect ended.exit_code == 1 and ended.stdout == printed
  })
}
