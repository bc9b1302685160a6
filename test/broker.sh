#!/bin/sh
# Times wide brokers in the built program. Leaving out a broker's readings may cost a few times as
# long, and no more. Each time is compared with another, so that a slow machine makes no difference.
set -eu

work=$(mktemp -d)
trap 'rm -rf "$work"' EXIT
stet build bench/broker.stet -o "$work/broker"

# Usage: compare FINDINGS "ARGUMENTS TO TIME" "ARGUMENTS TO COMPARE WITH"
compare() {
  timed=$("$work/broker" $2)
  usual=$("$work/broker" $3)
  echo "$2: $timed; $3: $usual"
  set -- "$1" $timed $usual
  test "$3" -eq "$1"
  test "$2" -le $((6 * $5))
}

for width in 500 1000; do compare 0 "$width" "$width read"; done

# The same goes for readings that never coincide, top rates and a broker that broadcasts, and for an
# outage, which every producer's connection shows.
for option in jitter rated broadcast; do compare 0 "300 $option" "300 read $option"; done
compare 1 "300 outage jitter" "300 read outage jitter"

# Nor may the other connections' deliveries make each one at a wide merge slow to test.
for option in "" rated; do compare 0 "300 read delivered $option" "300 read $option"; done
compare 0 "300 read delivered jitter" "300 read jitter"
