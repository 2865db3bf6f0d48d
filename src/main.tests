// These tests run the real main on a simulated machine.
import server/scenarios { run_command }

fn with_game(scene: fn()) { scenarios.run(main, autostart: false, scene) }

test "the seed is printed, and one that isn't a whole number is refused" with scenarios {
  with_game(() => {
    expect run_command("--seed 7").stdout.starts_with("THE BACKWARD CATTLE (seed 7)\n")
    expect run_command("--seed -1").exit_code == 2
    expect run_command("--seed 18446744073709551616").exit_code == 2
  })
}
