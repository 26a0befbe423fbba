#!/bin/sh
# Runs long scripts through the built program, and checks their logbooks against a plain model.
set -e
. "$(dirname "$0")/checks.sh"

# Replays a logbook's commands as the script wrote them, and prints the logbook that they should give.
# With an idle limit, in milliseconds, it takes each command to have been sent at its scripted time.
model() {
  awk '
    NR == FNR { n = ++count[$2]; verb[$2 "#" n] = $3; word[$2 "#" n] = $4; time[$2 "#" n] = $1 + 0; next }
    $1 == "Telescope:" { next }
    {
      split($1, name, "#"); who = name[1]; v = verb[$1]; w = word[$1]; result = "ok"
      if (name[2] != ++ran[who]) result = "out of turn"
      else if (holder != "" && holder != who && v == "claim" && limit && time[$1] - last[holder] >= limit) {
        result = "ok: taken from " holder; holder = who
      }
      else if (holder != "" && holder != who) result = "refused: held by " holder
      else if (holder == "" && v != "claim") result = "refused: not claimed"
      else if (v == "claim") holder = who
      else if (v == "release") holder = ""
      else if (v == "slew") target = w
      else if (v == "filter") filter = w
      else if (target == "") result = "refused: no target"
      else result = "frame " (++frames) ": " target ", filter " filter
      last[who] = time[$1]
      print $1, v (w == "" ? "" : " " w), "->", result
    }
    END {
      print "Telescope: target " (target == "" ? "none" : target) ", filter " filter \
        ", frames " (frames + 0) ", held by " (holder == "" ? "nobody" : holder)
    }' filter=clear limit="$limit" "$1" "$2"
}

# Writes this many lines, by this many observers, with this many milliseconds between two.
script() {
  awk -v lines="$1" -v observers="$2" -v step="$3" 'BEGIN {
    srand(1)
    kinds = split("claim claim release slew filter expose expose", verbs)
    for (n = 0; n < lines; n++) {
      v = verbs[1 + int(rand() * kinds)]
      print n * step "ms", "o" int(rand() * observers), v, (v == "slew" || v == "filter" ? "W" n : "")
    }
  }'
}

limit=
check() {
  "$PROGRAM" --script night --logbook ${limit:+--idle-limit ${limit}ms} "$@" > logbook
  test "$(wc -l < logbook)" -eq $(($(wc -l < night) + 1))
  model night logbook | cmp - logbook
}

script 100000 10 1 > night
check --replicas 5 --chaos 500 --loss 10

# Eight hours, with a command each minute.
script 480 3 60000 > night
check --chaos 1000

# The bound holds when a thousand observers all begin at one instant.
script 20000 1000 0 > night
for who in pilot copilot; do
  check --pause $who@2ms+30ms --crash $who@60ms+5ms --slow $who@70ms
  "$PROGRAM" --script night --pause $who@2ms+30ms --crash $who@60ms+5ms --slow $who@70ms > report
  delays_are_within_bound report
done

# With one faulty machine, each command is answered before the next is due, and so is sent on time.
limit=300
script 100000 10 30 > night
check --pause pilot@1s+10m --crash pilot@15m+10m --slow pilot@30m
grep -q 'ok: taken from' logbook
