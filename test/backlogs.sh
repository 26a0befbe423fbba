#!/bin/sh
# Machines that come back to a large backlog must not make a night take much longer to simulate.
# The limit comes from the same night without faults, so it suits a machine of any speed.
set -e

night='--summary --replicas 5 --commands 100000 --clients 10'
began=$(date +%s)
"$PROGRAM" $night > quiet
limit=$((4 * ($(date +%s) - began + 1)))

for leader in '--pause pilot' '--pause copilot' '--crash pilot'; do
  for follower in '--crash follower1' '--pause follower1'; do
    faults="$leader@1s+100s $follower@1s+99s"
    timeout $limit "$PROGRAM" $night $faults > report ||
      { echo "not finished in ${limit}s: $faults"; exit 1; }
  done
done
