// The `score` command.
import server/scenarios
import /src/command { Role }
import /src/fixtures { first_night, looks_along_trail, not_a_command, three_nights, won_as_apollo }
import /src/main { transcript, with_game }
import /src/read_back { after }

// What a command prints in a four-night match, if it's typed after these. The question that it
// answered has to be asked again.
fn answer_to(line: Str, role: Role, typed: [Str]) -> List<Text> {
  asked = transcript(role, typed + ["quit"], nights: 4)
  question = asked.lines().last() else panic("nothing was asked")
  printed = transcript(role, typed + [line, "quit"], nights: 4)
  expect printed.starts_with(asked) and printed.ends_with("\n{question}\n")
  printed[asked.size..].trim_suffix("{question}\n").lines().map(each => Text(each))
}

test "score recaps a match from its first prompt, in any capitals, with nothing after it"
    with scenarios {
  with_game(() => {
    for line in ["score", "SCORE"] {
      expect answer_to(line, :hermes, [])
        == ["Night 1: M, late forward, winner ?", "Score: Hermes 0, Apollo 0."]
    }

    expect answer_to("score 2", :hermes, []) == [not_a_command]
    expect transcript(:hermes, ["score", "quit"], nights: 4)
      .ends_with("Apollo 0.\nThe herd is at Meadow. Your move? (walk H/L/N/R, back H/L/N/R)\n")
  })
}

test "score gives each finished night, and then tonight as it stands" with scenarios {
  set_time_limit(120s)
  with_game(() => {
    expect answer_to("score", :hermes, first_night + ["walk laurel"]) == [
      "Night 1: M > N ~> O, early backward, winner Hermes",
      "Night 2: M > L, late forward, winner ?",
      "Score: Hermes 1, Apollo 0.",
    ]

    expect answer_to("score", :hermes, three_nights) == [
      "Night 1: M > N ~> O, early backward, winner Hermes",
      "Night 2: M > L > K, early forward, winner Hermes",
      "Night 3: M > N > O, early forward, winner Apollo",
      "Night 4: M, late forward, winner ?",
      "Score: Hermes 2, Apollo 1.",
    ]
  })
}

test "at a cave, score gives the style that hiding there would make the night" with scenarios {
  set_time_limit(120s)
  with_game(() => {
    expect answer_to("score", :hermes, first_night + ["walk laurel", "walk kestrel"]) == [
      "Night 1: M > N ~> O, early backward, winner Hermes",
      "Night 2: M > L > K, late forward, winner ?",
      "Hiding now would make it early forward.",
      "Score: Hermes 1, Apollo 0.",
    ]

    expect answer_to("score", :hermes, ["back nettle", "back olive"]) == [
      "Night 1: M ~> N ~> O, late backward, winner ?",
      "Hiding now would make it early backward.",
      "Score: Hermes 0, Apollo 0.",
    ]

    to_sage: List<Str> = ["walk nettle", "back olive", "walk thyme", "walk sage"]
    expect answer_to("score", :hermes, to_sage) == [
      "Night 1: M > N ~> O > T > S, late backward, winner ?",
      "Hiding now would make it midway backward.",
      "Score: Hermes 0, Apollo 0.",
    ]

    expect answer_to("score", :hermes, to_sage + ["walk xanthe", "walk yarrow"])[1]
      == "Hiding now would make it late backward."
  })
}

test "score tells Apollo nothing of tonight until he has searched" with scenarios {
  set_time_limit(120s)
  with_game(() => {
    for looks in [0, 3, 6] {
      expect answer_to("score", :apollo, looks_along_trail[..looks])
        == ["Night 1: ?, ?, winner ?", "Score: Hermes 0, Apollo 0."]
    }

    expect answer_to("score", :apollo, won_as_apollo) == [
      "Night 1: M ~> N ~> O > T ~> Y > X ~> S, late backward, winner Apollo",
      "Night 2: ?, ?, winner ?",
      "Score: Hermes 0, Apollo 1.",
    ]
  })
}

test "score at every prompt adds only its recaps and the questions that follow them"
    with scenarios {
  set_time_limit(120s)
  with_game(() => {
    typed = three_nights + ["quit"]
    var rest = transcript(:hermes, typed.flat_map(line => ["score", line]), nights: 4)
    for _ in 0..10 {
      (before, some(recap)) = rest.cut_text("Night 1: ") else panic("a recap is missing")
      question = before.lines().last() else panic("nothing was asked")
      rest = before + after(after(recap, "\nScore: "), ".\n{question}\n")
    }

    expect rest == transcript(:hermes, typed, nights: 4)
  })
}

test "on a single night, score isn't a command" with scenarios {
  role = each(Role.hermes, :apollo)
  nights = each<Int?>(none, 1)
  with_game(() => {
    printed = transcript(role, ["score", "quit"], nights)
    expect printed.contains("\n{not_a_command}\n")
    expect printed == transcript(role, ["moo", "quit"], nights)
  })
}
