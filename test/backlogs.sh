#!/bin/sh
# Machines that come back to a large backlog must not make a night take much longer to simulate.
# The limit comes from the same night without faults, so it suits a machine of any speed. Working
# off a backlog fairly takes about three times as long.
set -e

night='--summary --replicas 5 --commands 100000 --clients 10'
began=$(date +%s%N)
"$PROGRAM" $night > quiet
limit=$((7 * ($(date +%s%N) - began) / 1000000000 + 1))

for leader in '--pause pilot' '--pause copilot' '--crash pilot'; do
  for follower in '--crash follower1' '--pause follower1'; do
    faults="$leader@1s+100s $follower@1s+99s"
    timeout $limit "$PROGRAM" $night $faults > report ||
      { echo "not finished in ${limit}s: $faults"; exit 1; }
  done
done
