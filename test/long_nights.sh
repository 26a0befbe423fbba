#!/bin/sh
# Runs long nights through the built program. It exits with 0 only if every command was executed
# and the replicas agree.
set -e
. "$(dirname "$0")/checks.sh"

# A leader that's paused for a minute comes back to a large backlog, and holds nothing up.
"$PROGRAM" --commands 100000 --clients 10 --pause pilot@1s+60s > paused
grep -q 'executed   pilot 100000, copilot 100000, follower1 100000' paused
test "$(grep -E '^ +[0-9]+  obs' paused | awk '{ print $2 }' | sort -u | wc -l)" -eq 100000
delays_are_within_bound paused

# A leader whose round trips take hundreds of resend periods doesn't flood the network.
"$PROGRAM" --summary --commands 5000 --clients 10 --slow pilot@100ms --slow-by 5s > slow
grep -q 'answered   5000 of 5000' slow

"$PROGRAM" --summary --commands 50000 --clients 10 --replicas 5 --chaos 500 --loss 10 > chaos
grep -q 'answered   50000 of 50000' chaos

# Eight hours, with a command each minute from each observer.
"$PROGRAM" --summary --commands 1000 --gap 1m --pause copilot@1s+8h > night
grep -q 'executed   pilot 1000, copilot 1000, follower1 1000' night

# A leader that reboots 2,000 times, and is slow for half of them, holds nothing up either.
reboots=$(seq 5 17 34000 | sed 's/.*/--crash copilot@&ms+15ms/')
"$PROGRAM" --summary --commands 40000 --clients 10 $reboots --slow copilot@17s > reboots
grep -q 'executed   pilot 40000, copilot 40000, follower1 40000' reboots
delays_are_within_bound reboots

# The bound holds for a large cluster and for a crowd of observers, whichever leader fails.
for size in '--replicas 51 --clients 20 --commands 1000' '--replicas 4 --clients 1000 --commands 20000'; do
  for who in pilot copilot; do
    "$PROGRAM" --summary $size --pause $who@9ms+30ms --crash $who@60ms+5ms --slow $who@70ms > large
    delays_are_within_bound large
  done
done
