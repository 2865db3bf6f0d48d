import system { FakeStdin }
import server/scenarios { run_command }
import /test/silent_night
import ./fixtures { sample_land }
import ./notebook { Notebook }
import ./read_back { dawn_table }
import ./route
import ./style { Style }
import ./terrain { Footpath, name }
import ./tracks { Clue }

type Screen { printed: List<Text> = [] }

Screen is Console {
  fn print(edit self, text: Str) { @printed.push(text) }
  fn line(edit self, text: LogLine) { @printed.push("{text}") }
}

// Plays a whole game on the seed's map, and returns each text that was printed.
fn printed_by_run(role: Role, seed: u64, typed: [Text], nights: NightCount = 1) -> List<Text> {
  var screen = Screen {}
  with Console = edit screen, Stdin = FakeStdin.new(typed.join("\n")) {
    var input = io.stdin()
    run_match(edit input, role, seed, nights)
  }

  screen.printed
}

// What a player would type to take the herd along this trail.
fn commands_for(trail: route.Route) -> List<Text> {
  drives: List<Text> =
    trail.moves.map(move => "{if move.gait == :forward { "walk" } else { "back" }} {name(move.to)}")
  drives + ["hide"]
}

test "in a real game, the computer's Apollo looks and searches where his notebook says" {
  set_time_limit(120s)
  var escapes = 0
  for seed in 0..10 {
    game = fixtures.play_out(seed)
    searched = apollo.choose_cave(game.notes)
    if searched != game.trail.place() { escapes += 1 }

    // The report has the whole trail, each look and the search.
    report = dawn.report(game, searched)
    expect printed_by_run(:watch, u64(seed), []).last() == report
    expect printed_by_run(:hermes, u64(seed), commands_for(game.trail)).last() == report
  }

  // These are the games in which a peek would have changed his search.
  expect escapes >= 2
}

// Plays Apollo on one map, against the Hermes that the argument seeds.
fn against_hermes() -> u8 {
  seed = Env.args()[0].to_u64() else panic("expected a seed")
  var input = io.stdin()
  _ = run(edit input, :apollo, sample_land(), Memory.empty(), Hermes(seed), Round {}) catch _ {
    return 1
  }

  0
}

test "until dawn, trails that give Apollo the same clues show him the same text" with scenarios {
  set_time_limit(120s)
  scenarios.run(against_hermes, autostart: false, () => {
    // By the clues that were found: all that was printed before the report, and the reports.
    var nights = Map<Text, Text>(), reports = Set<Text>()
    for seed in 0..16 {
      printed = run_command("{seed}", input: "l m n\n".repeat(6) + "search a\n").stdout
      (night, some(report)) = printed.cut_text("THE TRUE TRAIL") else panic("there's no report")
      clues = night.lines().filter(line => line.starts_with("Apollo inspects")).join("\n")
      expect nights.get_or_insert(clues, night) == night
      reports.add(report)
    }

    // Many different trails were compared.
    expect reports.size >= nights.size + 8
  })
}

// All that Apollo should be shown before the report. There's no herd here to give away.
fn printed_from_clues(dusk: Notebook, clues: [Clue], typed: [Text], round: Round) -> List<Text> {
  var screen = Screen {}, notes = copy dusk
  with Console = edit screen, Stdin = FakeStdin.new(typed.join("\n")) {
    var input = io.stdin()
    introduce(:apollo, dusk.land, round)
    for hour in 1..=10 {
      Console.print("\n== Hour {hour} of 10 ==")
      notes = notes.an_hour_later()
      Console.print(words.unseen_hour(notes))

      clue = clues.first_where(each => each.hour == hour) else continue
      expect prompts.ask_path(edit input, notes, round) == clue.path
      notes = notes.with_clue(clue)
      Console.print("Apollo inspects {words.clue(clue)}.")
      Console.print(words.suspicion(notes))
    }

    Console.print("\n== Dawn ==")
    _ = prompts.ask_cave(edit input, notes, round)
  }

  screen.printed
}

// Where a look falls. A leak is likeliest when the player's guess is right.
type Aim = first_stretch | latest_stretch | last_stretch | beside_the_herd | far_off

fn aimed(aim: Aim, game: Night, whole_trail: route.Route) -> Footpath {
  here = game.trail.place()
  untrodden = game.land.paths.filter(path => not game.trail.has_trodden(path))
  path: Footpath? = match aim {
    :first_stretch => game.trail.moves.first()?.path()
    :latest_stretch => game.trail.moves.last()?.path()
    :last_stretch => whole_trail.moves.last()?.path()
    :beside_the_herd => untrodden.max_by(each => each.low == here or each.high == here)
    :far_off => untrodden.min_by(each => each.low == here or each.high == here)
  }

  path else panic("there's no such path")
}

// Every command that leaves Apollo at the same prompt, aimed at the herd where it takes a place.
fn idle_commands(game: Night) -> List<Text> {
  here = name(game.trail.place())
  questions: List<Text> = ["routes", "routes {here}", "map", "help", "score"]
  questions + ["look {here} {here}", "walk {here}", "hide", "moo"]
}

// A night as it really was, what Apollo typed, and all that he should have been shown.
data Rehearsal { game: Night, searched: terrain.Place, typed: List<Text>, shown: List<Text> }

fn rehearse(seed: u64, aims: [Aim; 6], round: Round, remembered: [Style]) -> Rehearsal {
  land = terrain.generate(seed)
  dusk = Notebook(land, Memory(land, remembered))
  whole_trail = fixtures.trail_for(seed, round.night)
  var typed = List<Text>()
  game = silent_night.play(land, whole_trail, remembered, now => {
    path = aimed(aims[now.trail.hour - 5], now, whole_trail)
    typed += idle_commands(now)
    typed.extend(["search {name(now.trail.place())}", "look {name(path.low)} {name(path.high)}"])
    path
  })

  searched = game.land.caves[Int(seed % 8)]
  typed += idle_commands(game)
  typed.extend(["search meadow", "search {name(searched)}"])
  shown = printed_from_clues(dusk, game.notes.clues, typed, round) + [dawn.report(game, searched)]
  Rehearsal { game, searched, typed, shown }
}

// Plays Apollo with these looks, and returns the night as it really was.
fn expect_nothing_secret_shown(seed: u64, aims: [Aim; 6]) -> Night {
  night = rehearse(seed, aims, Round {}, [])
  expect printed_by_run(:apollo, seed, night.typed) == night.shown
  night.game
}

test "whatever Apollo types, all that he's shown before the report follows from his clues" {
  set_time_limit(120s)
  aim = each(Aim.all)
  nights = List.filled_by(4, seed => expect_nothing_secret_shown(u64(seed), [aim; 6]))

  // Some herds were hidden by dawn, and some had only just arrived.
  expect nights.any(game => game.trail.stage() == :hidden)
  expect nights.any(game => game.trail.stage() == :ready)
}

// The shortest and the longest come up once in hundreds of games, so drawn seeds seldom meet them.
test "Apollo is shown nothing secret, however long the trail is" {
  set_time_limit(120s)
  aim = each(Aim.latest_stretch, :beside_the_herd)
  seeds: List<u64> = [1173, 24, 0, 2, 6, 1, 143, 866]
  nights = seeds.map(seed => expect_nothing_secret_shown(seed, [aim; 6]))
  expect nights.map(game => game.trail.moves.size) == [3, 4, 5, 6, 7, 8, 9, 10]
}

test "Apollo is shown nothing secret, on any map and with any looks" (seed: u64, aims: [Aim; 6]) {
  set_time_limit(120s)
  _ = expect_nothing_secret_shown(seed, aims)
}

test "in a match, all that Apollo is shown follows from his clues and the earlier dawns" (
  first_seed: u64,
  aims: [Aim; 6],
) {
  set_time_limit(120s)
  var typed = List<Text>(), shown = List<Text>(), remembered = List<Style>(), found = 0
  var earlier = List<Outcome>()
  for night in 1..=3 {
    (seed, round) =
      (first_seed +% u64(night - 1), Round { night, nights: 3, earlier: copy earlier })
    played = rehearse(seed, aims, round, remembered)
    if played.shown[played.shown.size - 1].ends_with("Apollo wins!") { found += 1 }
    typed += played.typed
    shown.push(words.opening(round, seed, remembered))
    shown += played.shown
    shown.push("Score: Hermes {night - found}, Apollo {found}.")
    remembered.push(Style.of(played.game.trail))
    earlier.push(Outcome { trail: played.game.trail, searched: played.searched })
  }

  shown.push("{if found >= 2 { "Apollo" } else { "Hermes" }} takes the match.")
  expect printed_by_run(:apollo, first_seed, typed, nights: 3) == shown
}

// One command for each prompt of a night. Hermes's trail may be of any style, and on an even seed
// Apollo guesses right.
fn commands_for_night(role: Role, seed: u64, night: Int) -> List<Text> {
  if role == :hermes {
    trail = fixtures.trail_for(seed, night: 2)
    return copy commands_for(trail)[
      ..trail.moves.size + if trail.stage() == :hidden { 1 } else { 0 }
    ]
  }

  land = terrain.generate(seed)
  looks: List<Text> = land.paths[..6].map(path => "look {name(path.low)} {name(path.high)}")
  cave = if seed % 2 == 0 { fixtures.trail_for(seed, night).place() } else { land.caves[0] }
  looks + ["search {name(cave)}"]
}

fn commands_for_match(role: Role, seed: u64, nights: NightCount) -> List<Text> {
  List
    .filled_by(nights, i => commands_for_night(role, seed +% u64(i), i + 1))
    .flat_map(each => each)
}

// A night's trail, style and winner, worked out from nothing but the text of its dawn report.
fn summary_of(report: Str) -> (Text, Text, Text) {
  var trail = "M", timing = "late", gait = "forward"
  for row in dawn_table(report) {
    match row.deed.words().list() {
      ["walked", _, _, to] => trail.add(" > {to}")
      ["backed", _, _, to] => {
        trail.add(" ~> {to}")
        gait = "backward"
      }
      ["hid", ..] if row.hour == 5 => timing = "early"
      ["hid", ..] if row.hour == 7 and timing == "late" => timing = "midway"
      else => {}
    }
  }

  (trail, "{timing} {gait}", if report.ends_with("Apollo wins!") { "Apollo" } else { "Hermes" })
}

// Plays a match with `score` before every command, and returns each night's style and winner.
fn expect_true_recaps(role: Role, seed: u64, nights: NightCount) -> List<(Text, Text)> {
  typed = commands_for_match(role, seed, nights)
  printed = printed_by_run(role, seed, typed.flat_map(line => ["score", line]), nights)
  var others = List<Text>(), dawns = List<(Text, Text)>(), lines = List<Text>()
  var score = "Score: Hermes 0, Apollo 0.", latest_recap = ""
  for at, text in printed {
    if text.starts_with("Night 1: ") {
      shown = text.lines()
      expect shown[..lines.size].join("\n") == lines.join("\n") and shown.last() == score
      expect shown[lines.size].starts_with("Night {lines.size + 1}: ")
      expect shown[lines.size].ends_with(", winner ?")
      expect printed[at + 1] == printed[at - 1]
      expect text.contains("Hiding now") == printed[at + 1].contains("hide)")
      _ = others.pop()  // The question is about to be asked again.
      latest_recap = text
      continue
    }

    others.push(text)
    if text.starts_with("Score: ") { score = text }
    if text.contains("THE TRUE TRAIL") {
      (trail, style, winner) = summary_of(text)
      lines.push("Night {lines.size + 1}: {trail}, {style}, winner {winner}")
      dawns.push((style, winner))
      if role == :hermes and text.contains("hid in") {
        expect latest_recap.contains("\nHiding now would make it {style}.\n")
      }
    }

    if text.contains("=== Night") {
      for style in Style.all {
        count = dawns.count(dawn => dawn.0 == style.phrase)
        expect text.contains("remembers {count} {style.phrase} night") == (count > 0)
      }
    }
  }

  expect dawns.size == nights and printed.size == others.size + 2 * typed.size
  expect others == printed_by_run(role, seed, typed, nights)
  dawns
}

test "each recap agrees with the dawn reports and Apollo's memory, and changes nothing" {
  set_time_limit(120s)
  role = each(Role.hermes, :apollo)
  dawns = expect_true_recaps(role, 28, 9)

  // Every style came up before the last night, and each side won.
  expect Set.of(dawns[..8].map(dawn => dawn.0)).size == 6
  expect Set.of(dawns[..8].map(dawn => dawn.1)).size == 2
}

test "recaps agree with the dawns on any map, in either role" (seed: u64, is_hermes: Bool) {
  set_time_limit(120s)
  _ = expect_true_recaps(if is_hermes { :hermes } else { :apollo }, seed, 2)
}

// Each night that the computer's Hermes plays against a memory has the warning once, straight after
// what Apollo remembers and before any percentage. No other night has it.
fn expect_due_warnings(role: Role, seed: u64, nights: NightCount) {
  printed = printed_by_run(role, seed, commands_for_match(role, seed, nights), nights).join("\n")
  shown = printed.split_text("=== Night ").list()[1..]
  expect shown.size == nights
  for earlier_count, night in shown {
    is_due = role != :hermes and earlier_count > 0
    expect night.count(guide.percentage_warning) == if is_due { 1 } else { 0 }
    if night.cut_text("\n{guide.percentage_warning}\n") is (before, some(rest)) {
      expect before.lines()[1..].all(line => line.starts_with("Apollo remembers "))
      expect before.contains("Apollo remembers ") and not rest.contains("Apollo remembers ")
    }
  }
}

test "on any map, the role and the night's number alone decide who is warned" (
  seed: u64,
  role: Role,
) {
  set_time_limit(120s)
  expect_due_warnings(role, seed, 2)
}

test "in the longest match, what Apollo remembers doesn't change who is warned" {
  set_time_limit(120s)
  expect_due_warnings(each(Role.all), 28, 9)
}
