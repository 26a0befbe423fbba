#!/bin/sh
# However long its trouble lasted, a cluster that has recovered answers within 5 seconds.
set -e

# Takes the second at which the trouble ends, and the night's options.
check() {
  until=$1
  shift
  "$PROGRAM" "$@" > report || { echo "not finished: $*"; exit 1; }
  awk -v until="$until" '
    $2 ~ /^obs/ {
      seen = 1
      from = $4 + 0 > until * 1000 ? $4 + 0 : until * 1000
      if ($4 + $5 > from + 5000) late = 1
    }
    END { exit !seen || late }' report || { echo "answered late: $*"; exit 1; }
}

# The leaders vie for an entry all through an outage of the followers. One of them is yielding when
# it ends, and then the other is lost, or restarts and forgets its takeover.
for hours in 2 4; do
  outage=$(seq 3 | sed "s/.*/--crash follower&@6ms+${hours}h/")
  for leader in pilot copilot; do
    for length in '' +1ms; do
      check $((hours * 3600)) --replicas 5 --seed 473 $outage --crash $leader@${hours}h$length
    done
  done
done

# The only leader that's left has missed over 60,000 commands.
for kind in crash pause; do
  check 60 --replicas 9 --commands 80000 --clients 10 --$kind pilot@10ms+59990ms --crash copilot@1m
done
