const ann: Observer = 0
const bob: Observer = 1
const m31 = Word(1)
const red = Word(2)

const in_use = Telescope { holder: ann, target: m31, filter: red, frames: 2 }

test "each of the holder's actions changes just what it names" {
  (action, result, after): (Action, Result, Telescope) = each(
    (:claim, :ok, in_use),
    (:release, :ok, Telescope { ..in_use, holder: none }),
    (:slew(Word(3)), :ok, Telescope { ..in_use, target: Word(3) }),
    (:filter(Word(3)), :ok, Telescope { ..in_use, filter: Word(3) }),
    (:expose, :frame(3, m31, red), Telescope { ..in_use, frames: 3 }),
  )
  var telescope = in_use
  expect telescope.perform(ann, action) == result
  expect telescope == after
}

test "anyone else is refused, whatever the action" (action: Action) {
  var telescope = in_use
  expect telescope.perform(bob, action) == :refused(:held_by(ann))
  expect telescope == in_use
}

test "a new telescope has to be claimed and pointed before its first frame" {
  var telescope = Telescope {}
  for action in [Action.release, :slew(m31), :filter(red), :expose] {
    expect telescope.perform(bob, action) == :refused(:not_claimed)
  }

  expect telescope.perform(bob, :claim) == :ok
  expect telescope.perform(bob, :expose) == :refused(:no_target)
  expect telescope.perform(bob, :slew(m31)) == :ok
  expect telescope.perform(bob, :expose) == :frame(1, m31, clear_filter)
}
