// The list of commands, at the start of a game and on `help`.
import server/scenarios
import /src/command { Role }
import /src/main { transcript, with_game }
import /src/read_back { after }

const hermes_help = """
  You are Hermes. A place's initial will do for its name.
    walk PLACE      (or w) drive the herd forward, in one hour
    back PLACE      (or b) drive it backward, in two
    hide            stay in this cave until dawn
    routes [PLACE]  (or r) list the routes that Apollo thinks possible
    map, help, quit
  The map shows your trail, >> forward and ~> backward, and the herd as *.
  A percentage is the share of Apollo's possible routes that lead to a place.
  """

const apollo_help = """
  You are Apollo. A place's initial will do for its name.
    look PLACE PLACE   (or l) inspect the path between two neighbors
    search CAVE        (or s) at dawn, go in after the herd
    routes [PLACE]     (or r) list the routes that the tracks still allow
    map, help, quit
  The map shows the prints that you've found as >>, and bare paths as x.
  A percentage is the share of the possible routes that lead to a place.
  """

test "a question mark gives Apollo just his commands, and he's asked again" with scenarios {
  with_game(() => {
    question = "Which path will you inspect? (look PLACE PLACE)\n"
    expect after(transcript(:apollo, ["?", "quit"]), question) == "{apollo_help}\n{question}"
  })
}

test "on a single night, help has no word of score" with scenarios {
  nights = each<Int?>(none, 1)
  with_game(() => {
    expect transcript(:hermes, ["help", "quit"], nights).contains(")\n{hermes_help}\nThe herd")
    expect not transcript(:apollo, ["help", "quit"], nights).contains("score")
  })
}

test "in a match, score is among the commands, both at the start and in help" with scenarios {
  role = each(Role.hermes, :apollo)
  with_game(() => {
    expect transcript(role, ["help", "quit"], nights: 2).count("\n  score  ") == 2
  })
}

test "in a match, and only then, help explains styles and weights" with scenarios {
  role = each(Role.hermes, :apollo)
  nights = each(1, 2)
  with_game(() => {
    help = after(transcript(role, ["help", "quit"], nights), "== Hour 1 ")
    for phrase in ["early", "midway", "late", "share of the weight that's left"] {
      expect help.contains(phrase) == (nights > 1)
    }

    expect help.contains("possible routes that lead to a place.\n") == (nights == 1)
    expect help.contains("map, help, quit\n")
  })
}
