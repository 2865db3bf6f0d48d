import ./fixtures { at, between }

expect parse("walk Nettle") == :drive(at('N'), :forward)
expect parse("  B   oli ") == :drive(at('O'), :backward)
expect parse("HIDE") == :hide
expect parse("look o n") == :look(between('N', 'O'))
expect parse("l Nettle-Olive") == :look(between('N', 'O'))
expect parse("search sage") == :search(at('S'))
expect parse("routes") == :routes(none) and parse("r o") == :routes(at('O'))
expect parse("score") == :score and parse(" SCORE ") == :score
expect parse("score 2") fails :unknown_command
expect parse("score -") fails :unknown_command
expect parse("-score") fails :unknown_command
expect parse("\tscore\r") == :score
expect parse("map -") == :map and parse("-help") == :help
expect parse("walk-nettle") == :drive(at('N'), :forward)
expect parse("sc") fails :unknown_command
expect parse("look n") fails :unknown_command
expect parse("walk nettles") fails :unknown_place
expect parse("walk z") fails :unknown_place
expect parse("walk") fails :unknown_command
expect parse("walk n o") fails :unknown_command
expect parse("") fails :unknown_command
expect parse("look sage c") == :look(between('C', 'S'))
expect parse("look cave sage") fails :unknown_place
expect parse("search cave cave") fails :unknown_place
expect parse("look sage cave cave") fails :unknown_command
expect parse("search sage caves") fails :unknown_command
expect parse("cave search sage") fails :unknown_command
expect parse("score cave") fails :unknown_command

expect parse_role(" Apollo ") == :apollo and parse_role("h") == :hermes
expect parse_role("") is none and parse_role("zeus") is none

test "every place can be named by its name or its initial" (to: Place) {
  expect parse("w {terrain.name(to)}") == :drive(to, :forward)
  expect parse("back {terrain.initial(to)}") == :drive(to, :backward)
}

test "any bytes are a command or a mistake" (line: List<u8>) {
  _ = parse(line) catch _ {}
}

fn outcome(line: Str) -> (Command?, Mistake?) {
  typed = parse(line) catch mistake { return (none, mistake) }
  (typed, none)
}

// What a player might put where a place belongs, and whether the word cave then follows it.
type Spelling = whole(Place) | initial(Place) | misspelled(Place) | clover
data Mention { spelling: Spelling, has_cave: Bool, capitals: [Bool; 4] }
type Mentions = List<Mention> where it.size <= 3

fn Mention.place(self) -> Text {
  match @spelling {
    :whole(place) => terrain.name(place)
    :initial(place) => terrain.initial(place)
    :misspelled(place) => "{terrain.name(place)}z"
    :clover => "c"
  }
}

fn Mention.in_full(self) -> Text {
  letters = List.filled_by(4, i => Text((if @capitals[i] { "CAVE" } else { "cave" })[i..i + 1]))
  if @has_cave { "{@place()} {letters.join("")}" } else { @place() }
}

test "cave after any of a line's places changes neither its command nor its mistake" (
  mentions: Mentions,
) {
  for verb in "walk w back b look l search s routes r hide score map help ? quit moo".words() {
    for gap in [" ", "-"] {
      expect outcome("{verb} {mentions.map(mention => mention.in_full()).join(gap)}")
        == outcome("{verb} {mentions.map(mention => mention.place()).join(gap)}")
    }
  }
}
