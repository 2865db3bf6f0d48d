// These tests run the real main on a simulated machine.
import server/scenarios { run_command }

fn with_game(scene: fn()) { scenarios.run(main, autostart: false, scene) }

// Plays on the map that fixtures.tests shows, and returns what was printed.
fn transcript(role: Str, lines: [Str]) -> Text {
  outcome = run_command("{role} --seed 7", input: lines.join("\n"))
  expect outcome.exit_code == 0 and outcome.stderr == ""
  outcome.stdout
}

test "the seed is printed, and one that isn't a whole number is refused" with scenarios {
  with_game(() => {
    expect transcript("watch", []).starts_with("THE BACKWARD CATTLE (seed 7)\n")
    expect run_command("watch --seed -1").exit_code == 2
    expect run_command("watch --seed 18446744073709551616").exit_code == 2
    expect run_command("zeus").exit_code == 2
  })
}

test "Hermes is asked only when the herd is ready, and his trail is printed at dawn"
    with scenarios {
  with_game(() => {
    printed = transcript("hermes", ["back nettle", "w o", "hide"])
    expect printed.count("Your move?") == 3
    expect printed.contains("The herd is at Olive. Your move? (walk J/T, back J/T, hide)\n")
    expect printed.count("\nApollo inspects") == 6
    expect printed.contains("K ---- L ---- M ~>~> N >>>>[O]")
    expect printed.ends_with(" wins!\n")
  })
}

table Slip     | line: Str  | answer: Str {
  far          | "walk a"   | "No path leads there from here."
  retreat      | "back m"   | "The herd won't tread the same path twice."
  open_pasture | "hide"     | "There's no cave here to hide in."
  misspelled   | "w sparta" | "No place on the map has that name."
  blank        | ""         | "That isn't a command."
  map          | "map"      | "Meadow  >>>>>> Nettle"
  help         | "help"     | "You are Hermes."
}

test "a slip or a question is answered, and costs Hermes no time" with scenarios {
  slip = each(Slip.all)
  with_game(() => {
    printed = transcript("hermes", ["walk n", slip.line, "quit"])
    expect printed.split_text("Your move?").list()[2].contains(slip.answer)
    expect not printed.contains("== Hour 3")
  })
}

test "input that ends in the middle of a game is reported" with scenarios {
  with_game(() => {
    outcome = run_command("hermes --seed 7", input: "walk n\n")
    expect outcome.exit_code == 1
    expect outcome.stderr == "backward-cattle: the input ended before the game did\n"
  })
}
