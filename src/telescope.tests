const ann: Observer = 0
const bob: Observer = 1
const m31 = Word(1)
const red = Word(2)

const in_use = Telescope { holder: ann, target: m31, filter: red, frames: 2 }

test "each of the holder's actions changes just what it names" {
  (action, result, after): (Action, Result, Telescope) = each(
    (:claim, :ok, in_use),
    (:release, :ok, Telescope { ..in_use, holder: none }),
    (:slew(Word(3)), :ok, Telescope { ..in_use, target: Word(3) }),
    (:filter(Word(3)), :ok, Telescope { ..in_use, filter: Word(3) }),
    (:expose, :frame(3, m31, red), Telescope { ..in_use, frames: 3 }),
  )
  var telescope = in_use
  expect telescope.perform(ann, action, at: 0s, idle_limit: none) == result
  expect telescope == after
}

test "anyone else is refused, whatever the action" (action: Action) {
  var telescope = in_use
  expect telescope.perform(bob, action, at: 0s, idle_limit: none) == :refused(:held_by(ann))
  expect telescope == in_use
}

test "a new telescope has to be claimed and pointed before its first frame" {
  var telescope = Telescope {}
  for action in [Action.release, :slew(m31), :filter(red), :expose] {
    expect telescope.perform(bob, action, at: 0s, idle_limit: none) == :refused(:not_claimed)
  }

  expect telescope.perform(bob, :claim, at: 0s, idle_limit: none) == :ok
  expect telescope.perform(bob, :expose, at: 0s, idle_limit: none) == :refused(:no_target)
  expect telescope.perform(bob, :slew(m31), at: 0s, idle_limit: none) == :ok
  expect telescope.perform(bob, :expose, at: 0s, idle_limit: none) == :frame(1, m31, clear_filter)
}

const left_at_10m = Telescope { ..in_use, idle_since: 10m }

test "a claim takes the telescope as it stands, from the moment that the limit has passed" {
  at = each(40m, 40m + 1us, 1000h)
  var telescope = left_at_10m
  expect telescope.perform(bob, :claim, at, idle_limit: 30m) == :taken_from(ann)
  expect telescope == Telescope { ..in_use, holder: bob, idle_since: at }
}

// The last was sent before the holder's last command, and executed after it.
test "a claim is refused before the limit has passed, or if there is none" {
  (at, idle_limit): (Duration, IdleLimit?) = each((40m - 1us, 30m), (1000h, none), (0s, 1m))
  var telescope = left_at_10m
  expect telescope.perform(bob, :claim, at, idle_limit) == :refused(:held_by(ann))
  expect telescope == left_at_10m
}

test "no other action takes it, however long the holder has been idle" {
  action = each(Action.release, :slew(m31), :filter(red), :expose)
  var telescope = left_at_10m
  expect telescope.perform(bob, action, at: 1000h, idle_limit: 30m) == :refused(:held_by(ann))
  expect telescope == left_at_10m
}

test "an idle holder can carry on, and even a refused command starts its idle time again" {
  (action, result) =
    each((Action.claim, Result.ok), (:filter(red), :ok), (:expose, :refused(:no_target)))
  var telescope = Telescope { holder: ann }
  expect telescope.perform(ann, action, at: 1h, idle_limit: 30m) == result
  expect telescope.perform(bob, :claim, at: 89m, idle_limit: 30m) == :refused(:held_by(ann))
  expect telescope.perform(bob, :claim, at: 90m, idle_limit: 30m) == :taken_from(ann)
}
