# Reviews

## 2027-01-06, at 6a6cf5f
**No bug found.**

### What was tried
- 300 matches (1,391 nights) of the built program, in all three roles, against a new model of the rules that uses exact fractions. They had up to nine nights, seeds up to the largest and on round to 0, repeated looks, and mistyped or refused commands. The two agreed on the moves offered, the clues, the counts of routes, the percentages and their ties, both dawn charts, the cave searched, the remembered styles, `score` and the match's result.
- Odd arguments and input: numbers out of range, capitals, CR LF, a byte-order mark, bytes that aren't text, a 50 MB line, no last newline, unreadable input, a full disk, a closed pipe, and the game piped into itself. The exit codes that were checked are those in NOTES.md.
- README.md's rates, on other seeds. The computer's Apollo won 1,436 of 2,000 single nights. Two walks and `hide` won 59 of 86 first nights, and 12 second nights.
- The gaps that README.md names. Nine nights take half a second, and no weight overflowed. The pause before Apollo's last look is 8 ms if the herd is hidden and 10 ms if not, give or take 4 or 5, which no player could use. `watch` does show the trail of `apollo` on the same seed, as the owner has already accepted.

### For the owner to decide
- **Should repeating a late style get you caught?** README.md says that repeating yourself does, but memory costs a late Hermes little. That follows from the weights as the owner set them, so it isn't a bug. These are Hermes's wins in 100 matches, when he drives a random trail of one style every night:

  | Style | Night 1 | Night 2 | Night 5 |
  |-|-|-|-|
  | each early or midway style | 56 to 78 | 0 to 2 | 0 to 8 |
  | late forward | 48 | 33 | 37 |
  | late backward | 38 | 38 | 27 |

### What the proofs let through
In a scratch copy with these five slips, all 170 claims were still proved. The committed program has none of them.
- A prompt ignores every `hide`, `look` and `search`, and asks again.
- The first night is played by a Hermes other than the one that was made for it, who may hide early.
- Only the first remembered trail gets a vote.
- `score` never prints its `Hiding now` line.
- The dawn chart draws Apollo's first route as the true trail.

## 2027-01-06, at b40b909
**No bug found.** This review looked where the one above didn't. It didn't go over what README.md calls proved again.

### What was tried
- What a player sees during the night, at 3,125 prompts of 160 matches in both roles, against another new model. The two agreed on the chart and `map`, Apollo's list of clues and their hours, `routes`, `routes PLACE` for all 25 places, and the reason given for every illegal move. For Apollo, the model had only the map, his clues and the earlier dawns. No line was over 80 columns.
- Live play. Those matches began at the question about the role, and were answered a line at a time, half on a terminal and half through pipes. Also Ctrl-D, an interrupt, stopping and resuming, a lost terminal, pasted commands, input that comes a byte at a time, and five idle minutes.
- The maps of seeds 0 to 29,999 keep every rule in NOTES.md. On each of the first 3,000, all six styles and all eight caves are possible.
- The computer's Apollo, over 600 nights. He never chose a path that could tell him nothing while another could tell him something. The best possible last look would win him under one more night in 200.
- The computer's Hermes. Over 5,000 matches, his second night's style didn't predict his third's. Over 1,800, his trails were spread evenly within their style.
- Older builds. 300 single nights print exactly what they did before there were matches. 300 matches print what they did before `score`, apart from its line in the list of commands. A seed that was chosen at random replays the same match.

### For the owner to decide
- **Should a player be warned that the percentages mislead against the computer's Hermes?** From the second night he has no habits, but the weights expect him to repeat himself. So the computer's Apollo does worse than on the first night, and a player who trusts a high percentage is usually wrong. Both follow the rules as the owner set them, so it isn't a bug, and 100% was always right. These are from 5,000 matches of `watch`:

  | | Night 1 | Night 2 | Night 3 |
  |-|-|-|-|
  | Apollo wins | 70% | 38% | 45% |
  | A cave shown at 80% to 99% at dawn holds the herd | 89% | 35% | 45% |

- **Should `search Sage Cave` be a command?** The game calls the place `Sage Cave`, but answers that line with `That isn't a command`. It costs no time, and `search sage` works.
