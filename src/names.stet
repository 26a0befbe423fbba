// What things are called in a report and on the command line. People count from 1.
import ./entries { Command, EntryId, ReplicaId, Side }
import ./script { Script }

const leader_count = 2

pub fn replica_name(id: ReplicaId) -> Text {
  if id < leader_count { Side.all[id].name } else { "follower{id - leader_count + 1}" }
}

pub fn replica_named(name: Str) -> ReplicaId? {
  if Side.from_name(name) is some(side) { return side.replica() }
  number = try Size.of(try (try name.strip_prefix("follower")).parse_digits(10))
  if number == 0 { none } else { Size.of(number - 1 + leader_count) }
}

pub fn entry_name(entry: EntryId) -> Text { "{entry.side.letter}{entry.index + 1}" }

pub fn command_name(command: Command, script: read Script?) -> Text {
  observer: Text = if script is some(given) {
    given.name_of(command.client)
  } else {
    "obs{command.client + 1}"
  }

  "{observer}#{command.number + 1}"
}

test replica_named {
  "copilot"                      => 1
  "follower1"                    => 2
  "follower0"                    => none
  "follower"                     => none
  "follower18446744073709551615" => none
}

test "a replica's name reads back" (id: ReplicaId) { expect replica_named(replica_name(id)) == id }
