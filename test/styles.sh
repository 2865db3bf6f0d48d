#!/bin/sh
# Over 600 matches, the computer's Hermes drives each style on about one second night in six.
set -eu

# Reads the style of each seed's second trail from the dawn table.
styles() {
  for seed in $(seq "$1" "$2"); do
    "$PROGRAM" watch --seed "$seed" --nights 2 | awk '
      /^=== Night 2/ { second = 1 }
      second && $2 == "backed" { backed = 1 }
      second && $2 == "hid" && !hid { hid = $1 }
      END {
        timing = hid && hid <= 5 ? "early" : hid && hid <= 7 ? "midway" : "late"
        print (second ? timing : "missing"), (backed ? "backward" : "forward")
      }'
  done
}

for first in 0 150 300 450; do styles "$first" $((first + 149)) > "styles-$first" & done
wait

sort styles-* | uniq -c | tee counts
awk '$1 >= 60 && $1 <= 140 { even++; total += $1 } END { exit !(even == 6 && total == 600) }' counts
