// Reads a line that the player typed.
import ./route { Gait }
import ./terrain { Place }

pub type Command = drive(to: Place, gait: Gait) | hide | map | help | quit

pub type Mistake = unknown_command | unknown_place

pub fn parse(line: [u8]) -> Command {
  lowered = line.lower_ascii().utf8_lossy()
  match lowered.words().list() {
    ["walk" | "w", to] => :drive(place(to), :forward)
    ["back" | "b", to] => :drive(place(to), :backward)
    ["hide"] => :hide
    ["map"] => :map
    ["help" | "?"] => :help
    ["quit"] => :quit
    else => fail Mistake.unknown_command
  }
}

// Any start of a name will do, since no two have the same initial.
fn place(word: Str) -> Place {
  terrain.all_places().first_where(each => terrain.name(each).lower_ascii().starts_with(word))
    else fail Mistake.unknown_place
}
