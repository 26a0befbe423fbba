#!/bin/sh
# Machines that come back to a large backlog must not make a night take much longer to simulate.
# The limit comes from the same night without faults, so it suits a machine of any speed.
set -e

night='--summary --replicas 5 --commands 100000 --clients 10'
began=$(date +%s)
"$PROGRAM" $night > quiet
limit=$((4 * ($(date +%s) - began + 1)))

finishes_in_time() {
  timeout $limit "$PROGRAM" $night "$@" > report || { echo "not done in ${limit}s: $*"; exit 1; }
}

finishes_in_time --pause pilot@1s+100s --crash follower1@1s+99s
