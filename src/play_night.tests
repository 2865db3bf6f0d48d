import system { FakeStdin }
import server/scenarios { run_command }
import /test/silent_night
import ./fixtures { sample_land }
import ./notebook { Notebook }
import ./play_match { Screen, commands_for, printed_by_run }
import ./route
import ./style { Style }
import ./terrain { Footpath, name }
import ./tracks { Clue }

test "in a real game, the computer's Apollo looks and searches where his notebook says" {
  set_time_limit(120s)
  var escapes = 0
  for seed in 0..10 {
    game = fixtures.play_out(seed)
    searched = apollo.choose_cave(game.notes)
    if searched != game.trail.place() { escapes += 1 }

    // The report has the whole trail, each look and the search.
    report = dawn.report(game, searched)
    expect printed_by_run(:watch, u64(seed), []).last() == report
    expect printed_by_run(:hermes, u64(seed), commands_for(game.trail)).last() == report
  }

  // These are the games in which a peek would have changed his search.
  expect escapes >= 2
}

// Plays Apollo on one map, against the Hermes that the argument seeds.
fn against_hermes() -> u8 {
  seed = Env.args()[0].to_u64() else panic("expected a seed")
  var input = io.stdin()
  _ = run_night(
    edit input,
    :apollo,
    sample_land(),
    Memory.empty(),
    Hermes(seed),
    Round {},
  ) catch _ {
    return 1
  }

  0
}

test "until dawn, trails that give Apollo the same clues show him the same text" with scenarios {
  set_time_limit(120s)
  scenarios.run(against_hermes, autostart: false, () => {
    // By the clues that were found: all that was printed before the report, and the reports.
    var nights = Map<Text, Text>(), reports = Set<Text>()
    for seed in 0..16 {
      printed = run_command("{seed}", input: "l m n\n".repeat(6) + "search a\n").stdout
      (night, some(report)) = printed.cut_text("THE TRUE TRAIL") else panic("there's no report")
      clues = night.lines().filter(line => line.starts_with("Apollo inspects")).join("\n")
      expect nights.get_or_insert(clues, night) == night
      reports.add(report)
    }

    // Many different trails were compared.
    expect reports.size >= nights.size + 8
  })
}

// All that Apollo should be shown before the report. There's no herd here to give away.
fn printed_from_clues(dusk: Notebook, clues: [Clue], typed: [Text], round: Round) -> List<Text> {
  var screen = Screen {}, notes = copy dusk
  with Console = edit screen, Stdin = FakeStdin.new(typed.join("\n")) {
    var input = io.stdin()
    introduce(:apollo, dusk.land, round)
    for hour in 1..=10 {
      Console.print("\n== Hour {hour} of 10 ==")
      notes = notes.an_hour_later()
      Console.print(words.unseen_hour(notes))

      clue = clues.first_where(each => each.hour == hour) else continue
      expect prompts.ask_path(edit input, notes, round) == clue.path
      notes = notes.with_clue(clue)
      Console.print("Apollo inspects {words.clue(clue)}.")
      Console.print(words.suspicion(notes))
    }

    Console.print("\n== Dawn ==")
    _ = prompts.ask_cave(edit input, notes, round)
  }

  screen.printed
}

// Where a look falls. A leak is likeliest when the player's guess is right.
type Aim = first_stretch | latest_stretch | last_stretch | beside_the_herd | far_off

fn aimed(aim: Aim, game: Night, whole_trail: route.Route) -> Footpath {
  here = game.trail.place()
  untrodden = game.land.paths.filter(path => not game.trail.has_trodden(path))
  path: Footpath? = match aim {
    :first_stretch => game.trail.moves.first()?.path()
    :latest_stretch => game.trail.moves.last()?.path()
    :last_stretch => whole_trail.moves.last()?.path()
    :beside_the_herd => untrodden.max_by(each => each.low == here or each.high == here)
    :far_off => untrodden.min_by(each => each.low == here or each.high == here)
  }

  path else panic("there's no such path")
}

// Every command that leaves Apollo at the same prompt, aimed at the herd where it takes a place.
fn idle_commands(game: Night) -> List<Text> {
  here = name(game.trail.place())
  questions: List<Text> = ["routes", "routes {here}", "map", "help", "score"]
  questions + ["look {here} {here}", "walk {here}", "hide", "moo"]
}

// A night as it really was, what Apollo typed, and all that he should have been shown.
data Rehearsal { game: Night, searched: terrain.Place, typed: List<Text>, shown: List<Text> }

fn rehearse(seed: u64, aims: [Aim; 6], round: Round, remembered: [Style]) -> Rehearsal {
  land = terrain.generate(seed)
  dusk = Notebook(land, Memory(land, remembered))
  whole_trail = fixtures.trail_for(seed, round.night)
  var typed = List<Text>()
  game = silent_night.play(land, whole_trail, remembered, now => {
    path = aimed(aims[now.trail.hour - 5], now, whole_trail)
    typed += idle_commands(now)
    typed.extend(["search {name(now.trail.place())}", "look {name(path.low)} {name(path.high)}"])
    path
  })

  searched = game.land.caves[Int(seed % 8)]
  typed += idle_commands(game)
  typed.extend(["search meadow", "search {name(searched)}"])
  shown = printed_from_clues(dusk, game.notes.clues, typed, round) + [dawn.report(game, searched)]
  Rehearsal { game, searched, typed, shown }
}

// Plays Apollo with these looks, and returns the night as it really was.
fn expect_nothing_secret_shown(seed: u64, aims: [Aim; 6]) -> Night {
  night = rehearse(seed, aims, Round {}, [])
  expect printed_by_run(:apollo, seed, night.typed) == night.shown
  night.game
}

test "whatever Apollo types, all that he's shown before the report follows from his clues" {
  set_time_limit(120s)
  aim = each(Aim.all)
  nights = List.filled_by(4, seed => expect_nothing_secret_shown(u64(seed), [aim; 6]))

  // Some herds were hidden by dawn, and some had only just arrived.
  expect nights.any(game => game.trail.stage() == :hidden)
  expect nights.any(game => game.trail.stage() == :ready)
}

// The shortest and the longest come up once in hundreds of games, so drawn seeds seldom meet them.
test "Apollo is shown nothing secret, however long the trail is" {
  set_time_limit(120s)
  aim = each(Aim.latest_stretch, :beside_the_herd)
  seeds: List<u64> = [1173, 24, 0, 2, 6, 1, 143, 866]
  nights = seeds.map(seed => expect_nothing_secret_shown(seed, [aim; 6]))
  expect nights.map(game => game.trail.moves.size) == [3, 4, 5, 6, 7, 8, 9, 10]
}

test "Apollo is shown nothing secret, on any map and with any looks" (seed: u64, aims: [Aim; 6]) {
  set_time_limit(120s)
  _ = expect_nothing_secret_shown(seed, aims)
}

test "in a match, all that Apollo is shown follows from his clues and the earlier dawns" (
  first_seed: u64,
  aims: [Aim; 6],
) {
  set_time_limit(120s)
  var typed = List<Text>(), shown = List<Text>(), remembered = List<Style>(), found = 0
  var earlier = List<Outcome>()
  for night in 1..=3 {
    (seed, round) =
      (first_seed +% u64(night - 1), Round { night, nights: 3, earlier: copy earlier })
    played = rehearse(seed, aims, round, remembered)
    if played.shown[played.shown.size - 1].ends_with("Apollo wins!") { found += 1 }
    typed += played.typed
    shown.push(words.opening(round, seed, remembered))
    if night > 1 { shown.push(guide.percentage_warning) }
    shown += played.shown
    shown.push("Score: Hermes {night - found}, Apollo {found}.")
    remembered.push(Style.of(played.game.trail))
    earlier.push(Outcome { trail: played.game.trail, searched: played.searched })
  }

  shown.push("{if found >= 2 { "Apollo" } else { "Hermes" }} takes the match.")
  expect printed_by_run(:apollo, first_seed, typed, nights: 3) == shown
}
