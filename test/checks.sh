# What the scripts here share. It has no #! line, so it isn't run as a test of its own.

# Succeeds if the report in this file gives a longest delay, and that's within README.md's 25ms.
delays_are_within_bound() {
  awk '$1 == "delays" { seen = 1; longest = $NF + 0 } END { exit !(seen && longest <= 25) }' "$1"
}
