#!/bin/sh
# Plays the built program, $PROGRAM, in an empty folder.
set -eu

fail() {
  echo "$1"
  exit 1
}

# The same seed gives the same game, and a seed that was chosen at random can be played again.
"$PROGRAM" watch > first
seed=$(sed -n '1s/.*(seed \([0-9]*\))$/\1/p' first)
"$PROGRAM" watch --seed "$seed" > second
cmp first second || fail "seed $seed gave two different games"

# Every game reaches dawn, and fits an 80-column terminal.
for seed in $(seq 1 40) 0 18446744073709551615; do
  "$PROGRAM" watch --seed "$seed" > game
  tail -n 1 game | grep -q 'wins!$' || fail "seed $seed had no winner"
  if grep '.\{81\}' game; then fail "seed $seed printed a line that's too wide"; fi
done

# Looking only at a far corner leaves Apollo with about as many routes as there can be.
{ yes 'look a b' | head -n 6; printf 'routes\nroutes sage\nsearch sage\n'; } \
  | "$PROGRAM" apollo --seed 7 > game
grep -q 'one of the [0-9]*,[0-9]* routes' game || fail "expected thousands of routes"
if grep '.\{81\}' game; then fail "a list of routes was too wide"; fi

# The longest match is played out, and its help fits too.
"$PROGRAM" watch --seed 18446744073709551611 --nights 9 > game
[ "$(grep -c '^Score: ' game)" = 9 ] || fail "expected nine scores"
tail -n 1 game | grep -q 'takes the match.$' || fail "the match had no winner"
printf 'help\nquit\n' | "$PROGRAM" apollo --seed 7 --nights 2 | sed -n '/^=== Night/,$p' >> game
if grep '.\{81\}' game; then fail "a match printed a line that's too wide"; fi

# So does the longest recap, which comes at the ninth dawn. Apollo tries commands until one is legal.
for night in $(seq 1 9); do
  for look in $(seq 1 6); do printf 'look m %s\n' h l n r; done
  for cave in a b c d e f g h i j k l m n o p q r s t u v w x y; do printf 'score\ns %s\n' $cave; done
done | "$PROGRAM" apollo --seed 7 --nights 9 > game
grep -q '^Night 9: ?, ?, winner ?$' game || fail "expected a recap of nine nights"
if grep '^Night' game | grep '.\{81\}'; then fail "a recap was too wide"; fi

# A huge line and bytes that aren't text are only mistakes.
{ head -c 20000000 /dev/zero; printf '\n\377\376\nwalk n\r\nwalk o\nhide'; } \
  | "$PROGRAM" hermes --seed 7 > game
[ "$(grep -c "That isn't a command" game)" = 2 ] || fail "expected two mistakes"
grep -q 'THE TRUE TRAIL' game || fail "the game didn't reach dawn"

# Input that can't be read isn't mistaken for input that has ended.
status=0
"$PROGRAM" hermes --seed 7 < . > game 2> errors || status=$?
[ "$status" = 2 ] || fail "unreadable input gave exit code $status"

# Output that can't be written isn't mistaken for a finished game.
status=0
"$PROGRAM" watch --seed 7 > /dev/full 2> errors || status=$?
[ "$status" = 101 ] || fail "a full disk gave exit code $status"

# A question arrives before its answer is sent, even through a pipe.
mkfifo answers questions
timeout 30 "$PROGRAM" hermes --seed 7 < answers > questions &
exec 3> answers 4< questions
grep -q 'Your move?' <&4 || fail "the first question didn't arrive"
echo quit >&3
wait $!
