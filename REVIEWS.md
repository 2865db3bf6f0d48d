# Reviews

## 2027-01-06, at 6a6cf5f
**No bug found.**

### What was tried
- 300 matches (1,391 nights) of the built program, in all three roles, against a new model of the rules that uses exact fractions. They had up to nine nights, seeds up to the largest and on round to 0, repeated looks, and mistyped or refused commands. The two agreed on the moves offered, the clues, the counts of routes, the percentages and their ties, both dawn charts, the cave searched, the remembered styles, `score` and the match's result.
- Odd arguments and input: numbers out of range, capitals, CR LF, a byte-order mark, bytes that aren't text, a 50 MB line, no last newline, unreadable input, a full disk, a closed pipe, and the game piped into itself. The exit codes that were checked are those in NOTES.md.
- README.md's rates, on other seeds. The computer's Apollo won 1,436 of 2,000 single nights. Two walks and `hide` won 59 of 86 first nights, and 12 second nights.
- The gaps that README.md names. Nine nights take half a second, and no weight overflowed. The pause before Apollo's last look is 8 ms if the herd is hidden and 10 ms if not, give or take 4 or 5, which no player could use. `watch` does show the trail of `apollo` on the same seed, as the owner has already accepted.

### For the owner to decide
- **Should repeating a late style get you caught?** README.md says that repeating yourself does, but memory costs a late Hermes little. That follows from the weights as the owner set them, so it isn't a bug. These are Hermes's wins in 100 matches, when he drives a random trail of one style every night:

  | Style | Night 1 | Night 2 | Night 5 |
  |-|-|-|-|
  | each early or midway style | 56 to 78 | 0 to 2 | 0 to 8 |
  | late forward | 48 | 33 | 37 |
  | late backward | 38 | 38 | 27 |

### What the proofs let through
In a scratch copy with these five slips, all 170 claims were still proved. The committed program has none of them.
- A prompt ignores every `hide`, `look` and `search`, and asks again.
- The first night is played by a Hermes other than the one that was made for it, who may hide early.
- Only the first remembered trail gets a vote.
- `score` never prints its `Hiding now` line.
- The dawn chart draws Apollo's first route as the true trail.
