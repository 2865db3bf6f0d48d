import system { FakeStdin }
import server/scenarios { run_command }
import ./fixtures { sample_land }

type Screen { printed: List<Text> = [] }

Screen is Console {
  fn print(edit self, text: Str) { @printed.push(text) }
  fn line(edit self, text: LogLine) { @printed.push("{text}") }
}

// Plays a whole game on the seed's map, and returns each text that was printed.
fn printed_by_run(role: Role, seed: u64, typed: [Text]) -> List<Text> {
  var screen = Screen {}
  with Console = edit screen, Stdin = FakeStdin.new(typed.join("\n")) {
    var input = io.stdin()
    run(edit input, role, terrain.generate(seed), Hermes(seed))
  }

  screen.printed
}

// What a player would type to take the herd along this trail.
fn commands_for(trail: route.Route) -> List<Text> {
  drives: List<Text> = trail.moves.map(
    move => "{if move.gait == :forward { "walk" } else { "back" }} {terrain.name(move.to)}"
  )
  drives + ["hide"]
}

test "in a real game, the computer's Apollo looks and searches where his notebook says" {
  set_time_limit(120s)
  var escapes = 0
  for seed in 0..10 {
    game = fixtures.play_out(seed)
    searched = apollo.choose_cave(game.notes)
    if searched != game.trail.place() { escapes += 1 }

    // The report has the whole trail, each look and the search.
    report = dawn.report(game, searched)
    expect printed_by_run(:watch, u64(seed), []).last() == report
    expect printed_by_run(:hermes, u64(seed), commands_for(game.trail)).last() == report
  }

  // These are the games in which a peek would have changed his search.
  expect escapes >= 2
}

// Plays Apollo on one map, against the Hermes that the argument seeds.
fn against_hermes() -> u8 {
  seed = Env.args()[0].to_u64() else panic("expected a seed")
  var input = io.stdin()
  run(edit input, :apollo, sample_land(), Hermes(seed)) catch _ { return 1 }
  0
}

test "until dawn, trails that give Apollo the same clues show him the same text" with scenarios {
  set_time_limit(120s)
  scenarios.run(against_hermes, autostart: false, () => {
    // By the clues that were found: all that was printed before the report, and the reports.
    var nights = Map<Text, Text>(), reports = Set<Text>()
    for seed in 0..16 {
      printed = run_command("{seed}", input: "l m n\n".repeat(6) + "search a\n").stdout
      (night, some(report)) = printed.cut_text("THE TRUE TRAIL") else panic("there's no report")
      clues = night.lines().filter(line => line.starts_with("Apollo inspects")).join("\n")
      expect nights.get_or_insert(clues, night) == night
      reports.add(report)
    }

    // Many different trails were compared.
    expect reports.size >= nights.size + 8
  })
}
