// The simulation's clock, and what's due to happen. Times are counted from the start of the run.

// The heap moves its items often, so a large event is boxed to keep them small.
data Item<T> { at: Duration, serial: Size, event: Box<T> }

pub type Agenda<T> {
  pub readonly now: Duration = 0s,
  items: Heap<Item<T>> = Heap(),
  added: Size = 0,
}

pub fn Agenda.new<T>() -> Agenda<T> { Agenda {} }

pub spec fn Agenda.events(self) -> [T] { @items.unordered().map(item => item.event.value) }

pub fn Agenda.add(edit self, wait: Duration, take event: T) {
  require wait >= 0s
  claim every due in @events() {
    identical(due, event) or any was in (old self).events() { identical(due, was) }
  }

  @items.push(
    Item { at: @now + wait, serial: @added, event: Box.of(event) },
    (a, b) => is_sooner(a, b),
  )
  @added += 1
}

// Moves the clock to the next event. Events that are due together come in the order they were
// added.
pub fn Agenda.next(edit self) -> T? {
  claim if result is some(due) {
    any was in (old self).events() { identical(due, was) }
  }

  claim every due in @events() {
    any was in (old self).events() { identical(due, was) }
  }

  item = try @items.pop((a, b) => is_sooner(a, b))
  @now = item.at
  item.event.value
}

fn is_sooner<T>(a: Item<T>, b: Item<T>) -> Bool { (a.at, a.serial) < (b.at, b.serial) }

test "events come by time, and then in the order they were added" {
  var agenda = Agenda<Int>.new()
  for number, wait in [2ms, 1ms, 2ms, 2ms] { agenda.add(wait, number) }
  for number in [1, 0, 2, 3] { expect agenda.next() == number }
  expect agenda.next() is none
  expect agenda.now == 2ms
}
