// Reads a line that the player typed.
import ./route { Gait }
import ./terrain { Footpath, Place, path_between }

pub type Role = hermes | apollo | watch

pub type Command =
  | drive(to: Place, gait: Gait)
  | hide
  | look(Footpath)
  | search(Place)
  | routes(to: Place?)
  | score
  | map
  | help
  | quit

pub type Mistake = unknown_command | unknown_place

pub fn parse(line: [u8]) -> Command {
  typed = line.trim()

  // `score` must be alone on its line. With a dash before or after it, it's no command.
  if typed.equals_no_case_ascii("score") { return :score }

  // Anywhere else a dash counts as a space, so that a path can be typed as Nettle-Olive.
  lowered = typed.lower_ascii().utf8_lossy().replace("-", " ")
  match drop_cave_words_or_refuse(lowered) {
    ["walk" | "w", to] => :drive(place(to), :forward)
    ["back" | "b", to] => :drive(place(to), :backward)
    ["hide"] => :hide
    ["look" | "l", a, b] => :look(path_between(place(a), place(b)))
    ["search" | "s", cave] => :search(place(cave))
    ["routes" | "r"] => :routes(none)
    ["routes" | "r", to] => :routes(place(to))
    ["map"] => :map
    ["help" | "?"] => :help
    ["quit"] => :quit
    else => fail Mistake.unknown_command
  }
}

// Returns a line's words, without any `cave` that follows a place, as in Sage Cave. Refuses a line
// in which it follows one place twice. The first two words follow no place, so they're kept.
fn drop_cave_words_or_refuse(line: Str) -> List<Str> {
  var kept = List<Str>(), was_suffix = false
  for word in line.words() {
    is_suffix = kept.size >= 2 and word == "cave"
    if is_suffix and was_suffix { fail Mistake.unknown_command }
    if not is_suffix { kept.push(word) }
    was_suffix = is_suffix
  }

  kept
}

pub fn parse_role(line: [u8]) -> Role? {
  word = line.trim().lower_ascii()
  if word.is_empty() { return none }
  Role.all.first_where(role => role.name.starts_with(word))
}

// Any start of a name will do, since no two have the same initial.
fn place(word: Str) -> Place {
  terrain.all_places().first_where(each => terrain.name(each).lower_ascii().starts_with(word))
    else fail Mistake.unknown_place
}
