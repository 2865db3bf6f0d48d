import server/scenarios { run_command }
import ./fixtures { sample_land }

// Plays Apollo on one map, against the Hermes that the argument seeds.
fn against_hermes() -> u8 {
  seed = Env.args()[0].to_u64() else panic("expected a seed")
  var input = io.stdin()
  run(edit input, :apollo, sample_land(), Hermes(seed)) catch _ { return 1 }
  0
}

test "until dawn, trails that give Apollo the same clues show him the same text" with scenarios {
  set_time_limit(120s)
  scenarios.run(against_hermes, autostart: false, () => {
    // By the clues that were found: all that was printed before the report, and the reports.
    var nights = Map<Text, Text>(), reports = Set<Text>()
    for seed in 0..16 {
      printed = run_command("{seed}", input: "l m n\n".repeat(6) + "search a\n").stdout
      (night, some(report)) = printed.cut_text("THE TRUE TRAIL") else panic("there's no report")
      clues = night.lines().filter(line => line.starts_with("Apollo inspects")).join("\n")
      expect nights.get_or_insert(clues, night) == night
      reports.add(report)
    }

    // Many different trails were compared.
    expect reports.size >= nights.size + 8
  })
}
