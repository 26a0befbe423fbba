// Joins the two halves of the proof: a sound cluster meets the conditions of one_order.stet.
import ../entries { EntryId, ReplicaId, Side, Value }
import ../merge { Finished, is_compatible, leads_to, replicas_agree }
import ../replica { Replica }
import ./any_run { is_sound, world_of }
import ./world { World, decided_is_placed, decisions_are_compatible, entry_has_one_value }

// One way to finish the logs: each entry keeps its decision, and any other becomes a no-op.
pub spec fn finished_of(world: World) -> Finished {
  Finished { pilot: finished_log(world, :pilot), copilot: finished_log(world, :copilot) }
}

spec fn finished_log(world: World, side: Side) -> [Value] {
  claim result.size == world.length(side)
  claim every index, value in result { value == final_value(world, EntryId { side, index }) }

  var values = List<Value>()
  for index in 0..world.length(side) {
    values = values + [final_value(world, EntryId { side, index })]
  }

  values
}

pub spec fn final_value(world: World, entry: EntryId) -> Value {
  world.disks.filter_map(disk => disk.slot(entry).committed).first() else :no_op
}

pub proof fn follows_world(replicas: [Replica]) {
  require is_sound(replicas)

  spec world = world_of(replicas)
  claim every id, replica in replicas {
    leads_to(replica.logs, finished_of(world)) and replica.merge.follows(finished_of(world))
  } by {
    finish_is_compatible(world)
    disk_leads_to_finish(world, id)
  }
}

pub proof fn orders_match(replicas: [Replica]) {
  require is_sound(replicas)
  claim every first in replicas {
    every second in replicas {
      every n in 0..min(first.merge.order.size, second.merge.order.size) {
        first.merge.order[n].command == second.merge.order[n].command
      }
    }
  } by {
    follows_world(replicas)
    replicas_agree(first.merge, second.merge, finished_of(world_of(replicas)))
  }
}

pub proof fn final_value_is_decided(world: World, entry: EntryId) {
  require world.is_sound()
  claim final_value(world, entry) == :no_op or world.has_decided(entry, final_value(world, entry))
  claim every disk in world.disks {
    if disk.slot(entry).committed is some(value) { value == final_value(world, entry) }
  } by {
    if disk.slot(entry).committed is some(value) {
      entry_has_one_value(world, entry, value, final_value(world, entry))
    }
  }
}

proof fn finish_is_compatible(world: World) {
  require world.is_sound()
  claim is_compatible(finished_of(world))

  prove every i, ours in finished_log(world, :pilot) {
    every k, theirs in finished_log(world, :copilot) {
      if ours is :run(a) and theirs is :run(b) { a.after > k or b.after > i }
    }
  } by {
    pilot = EntryId { side: :pilot, index: i }
    copilot = EntryId { side: :copilot, index: k }

    // Both values were decided.
    final_value_is_decided(world, pilot)
    final_value_is_decided(world, copilot)
    if ours is :run(a) and theirs is :run(b) {
      decisions_are_compatible(world, pilot, a, copilot, b)
    }
  }
}

proof fn disk_leads_to_finish(world: World, id: ReplicaId) {
  require world.is_sound() and id < world.disks.size
  claim leads_to(world.disks[id], finished_of(world))

  slots_lead_to_finish(world, id, :pilot)
  slots_lead_to_finish(world, id, :copilot)
}

proof fn slots_lead_to_finish(world: World, id: ReplicaId, side: Side) {
  require world.is_sound() and id < world.disks.size
  claim every index, slot in world.disks[id].of(side) {
    value = final_value(world, EntryId { side, index })
    (slot.committed is none or slot.committed == value)
      and if slot.vote is some(vote) and value is :run(placement) {
        placement.command == vote.proposal.command
      }
  } by {
    entry = EntryId { side, index }
    unfold world.is_sound()
    final_value_is_decided(world, entry)
    if final_value(world, entry) is :run(placement) { decided_is_placed(world, entry, placement) }
  }
}
