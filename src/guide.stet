// The rules and the commands, as the player is told them.
import ./command { Mistake }
import ./contest { Round }

pub const rules = """
  Hermes is one day old, and has stolen Apollo's cattle from the Meadow. He has
  ten hours to drive them, unseen, into one of the [caves].

  - Walking a path takes an hour. Backing along it takes two, and leaves prints
    that point the wrong way.
  - The herd treads no path twice. It stops only in a cave, and then for good.
  - From hour 5, Apollo inspects one path an hour. He sees which way any prints
    point, and if they're fresh (0-1 hours old), cool (2-4) or stale (5 or more).
  - At dawn he searches one cave, and wins if the herd is in it.
  """

// A role's help. A single night leaves `score` out of the commands, and explains a percentage by
// `plain_percentage` where a match explains styles and weights.
pub type Help { commands: Text, plain_percentage: Text }

pub const hermes_help = Help {
  commands: """
    You are Hermes. A place's initial will do for its name.
      walk PLACE      (or w) drive the herd forward, in one hour
      back PLACE      (or b) drive it backward, in two
      hide            stay in this cave until dawn
      routes [PLACE]  (or r) list the routes that Apollo thinks possible
      score           recap the match, and see what style hiding would give
      map, help, quit
    The map shows your trail, >> forward and ~> backward, and the herd as *.
    """,
  plain_percentage: "A percentage is the share of Apollo's possible routes that lead to a place.",
}

pub const apollo_help = Help {
  commands: """
    You are Apollo. A place's initial will do for its name.
      look PLACE PLACE   (or l) inspect the path between two neighbors
      search CAVE        (or s) at dawn, go in after the herd
      routes [PLACE]     (or r) list the routes that the tracks still allow
      score              recap the match so far
      map, help, quit
    The map shows the prints that you've found as >>, and bare paths as x.
    """,
  plain_percentage: "A percentage is the share of the possible routes that lead to a place.",
}

const styles_and_weights = """
  Every route has a style. It's early if the herd's first hour in hiding is hour
  5 or before, midway if that's hour 6 or 7, and otherwise, or until then, late.
  It's also forward, or backward once it has a backward stretch.
  In each hour, one vote is shared among all the routes that Hermes could have
  taken, and each earlier night's trail adds a vote for the routes of its style.
  A route that a clue rules out takes its weight away with it.
  A percentage is a place's share of the weight that's left.
  """

pub fn Help.for_round(self, round: Round) -> Text {
  if round.is_in_match() { return "{@commands}\n{styles_and_weights}" }

  without_score = @commands.lines().filter(line => not line.starts_with("  score "))
  "{without_score.join("\n")}\n{@plain_percentage}"
}

pub const percentage_warning = """
  The percentages expect a repeat, but Hermes draws each night's style at random.
  Only 100% is sure.
  """

pub const dawn_heading = "\n== Dawn =="

pub const not_now = "You can't do that now. Type help for the commands."

pub table correction(mistake: Mistake) -> Str {
  :unknown_command => "That isn't a command. Type help for the list."
  :unknown_place   => "No place on the map has that name."
}
