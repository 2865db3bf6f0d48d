import system { FakeStdin }
import ./fixtures
import ./guide
import ./read_back { dawn_table }
import ./route
import ./terrain { name }

pub type Screen { pub printed: List<Text> = [] }

pub Screen is Console {
  fn print(edit self, text: Str) { @printed.push(text) }
  fn line(edit self, text: LogLine) { @printed.push("{text}") }
}

// Plays a whole game on the seed's map, and returns each text that was printed.
pub fn printed_by_run(role: Role, seed: u64, typed: [Text], nights: NightCount = 1) -> List<Text> {
  var screen = Screen {}
  with Console = edit screen, Stdin = FakeStdin.new(typed.join("\n")) {
    var input = io.stdin()
    run_match(edit input, role, seed, nights)
  }

  screen.printed
}

// What a player would type to take the herd along this trail.
pub fn commands_for(trail: route.Route) -> List<Text> {
  drives: List<Text> =
    trail.moves.map(move => "{if move.gait == :forward { "walk" } else { "back" }} {name(move.to)}")
  drives + ["hide"]
}

// One command for each prompt of a night. Hermes's trail may be of any style, and on an even seed
// Apollo guesses right.
fn commands_for_night(role: Role, seed: u64, night: Int) -> List<Text> {
  if role == :hermes {
    trail = fixtures.trail_for(seed, night: 2)
    return copy commands_for(trail)[
      ..trail.moves.size + if trail.stage() == :hidden { 1 } else { 0 }
    ]
  }

  land = terrain.generate(seed)
  looks: List<Text> = land.paths[..6].map(path => "look {name(path.low)} {name(path.high)}")
  cave = if seed % 2 == 0 { fixtures.trail_for(seed, night).place() } else { land.caves[0] }
  looks + ["search {name(cave)}"]
}

fn commands_for_match(role: Role, seed: u64, nights: NightCount) -> List<Text> {
  List
    .filled_by(nights, i => commands_for_night(role, seed +% u64(i), i + 1))
    .flat_map(each => each)
}

// A night's trail, style and winner, worked out from nothing but the text of its dawn report.
fn summary_of(report: Str) -> (Text, Text, Text) {
  var trail = "M", timing = "late", gait = "forward"
  for row in dawn_table(report) {
    match row.deed.words().list() {
      ["walked", _, _, to] => trail.add(" > {to}")
      ["backed", _, _, to] => {
        trail.add(" ~> {to}")
        gait = "backward"
      }
      ["hid", ..] if row.hour == 5 => timing = "early"
      ["hid", ..] if row.hour == 7 and timing == "late" => timing = "midway"
      else => {}
    }
  }

  (trail, "{timing} {gait}", if report.ends_with("Apollo wins!") { "Apollo" } else { "Hermes" })
}

// Plays a match with `score` before every command, and returns each night's style and winner.
fn expect_true_recaps(role: Role, seed: u64, nights: NightCount) -> List<(Text, Text)> {
  typed = commands_for_match(role, seed, nights)
  printed = printed_by_run(role, seed, typed.flat_map(line => ["score", line]), nights)
  var others = List<Text>(), dawns = List<(Text, Text)>(), lines = List<Text>()
  var score = "Score: Hermes 0, Apollo 0.", latest_recap = ""
  for at, text in printed {
    if text.starts_with("Night 1: ") {
      shown = text.lines()
      expect shown[..lines.size].join("\n") == lines.join("\n") and shown.last() == score
      expect shown[lines.size].starts_with("Night {lines.size + 1}: ")
      expect shown[lines.size].ends_with(", winner ?")
      expect printed[at + 1] == printed[at - 1]
      expect text.contains("Hiding now") == printed[at + 1].contains("hide)")
      _ = others.pop()  // The question is about to be asked again.
      latest_recap = text
      continue
    }

    others.push(text)
    if text.starts_with("Score: ") { score = text }
    if text.contains("THE TRUE TRAIL") {
      (trail, style, winner) = summary_of(text)
      lines.push("Night {lines.size + 1}: {trail}, {style}, winner {winner}")
      dawns.push((style, winner))
      if role == :hermes and text.contains("hid in") {
        expect latest_recap.contains("\nHiding now would make it {style}.\n")
      }
    }

    if text.contains("=== Night") {
      for style in Style.all {
        count = dawns.count(dawn => dawn.0 == style.phrase)
        expect text.contains("remembers {count} {style.phrase} night") == (count > 0)
      }
    }
  }

  expect dawns.size == nights and printed.size == others.size + 2 * typed.size
  expect others == printed_by_run(role, seed, typed, nights)
  dawns
}

test "each recap agrees with the dawn reports and Apollo's memory, and changes nothing" {
  set_time_limit(120s)
  role = each(Role.hermes, :apollo)
  dawns = expect_true_recaps(role, 28, 9)

  // Every style came up before the last night, and each side won.
  expect Set.of(dawns[..8].map(dawn => dawn.0)).size == 6
  expect Set.of(dawns[..8].map(dawn => dawn.1)).size == 2
}

test "recaps agree with the dawns on any map, in either role" (seed: u64, is_hermes: Bool) {
  set_time_limit(120s)
  _ = expect_true_recaps(if is_hermes { :hermes } else { :apollo }, seed, 2)
}

// Each night that the computer's Hermes plays against a memory has the warning once, straight after
// what Apollo remembers and before any percentage. No other night has it.
fn expect_due_warnings(role: Role, seed: u64, nights: NightCount) {
  printed = printed_by_run(role, seed, commands_for_match(role, seed, nights), nights).join("\n")
  shown = printed.split_text("=== Night ").list()[1..]
  expect shown.size == nights
  for earlier_count, night in shown {
    is_due = role != :hermes and earlier_count > 0
    expect night.count(guide.percentage_warning) == if is_due { 1 } else { 0 }
    if night.cut_text("\n{guide.percentage_warning}\n") is (before, some(rest)) {
      expect before.lines()[1..].all(line => line.starts_with("Apollo remembers "))
      expect before.contains("Apollo remembers ") and not rest.contains("Apollo remembers ")
    }
  }
}

test "on any map, the role and the night's number alone decide who is warned" (
  seed: u64,
  role: Role,
) {
  set_time_limit(120s)
  expect_due_warnings(role, seed, 2)
}

test "in the longest match, what Apollo remembers doesn't change who is warned" {
  set_time_limit(120s)
  expect_due_warnings(each(Role.all), 28, 9)
}
