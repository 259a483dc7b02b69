import random
import ./helpers { in_days }
import ./thrift { Slot }

fn task(minutes: Minutes, windows: [(Int, Int)]) -> Task {
  Task {
    minutes,
    windows: windows.map(((first, last)) => Window {
      service: "Flix",
      first: in_days(first),
      last: in_days(last),
    }),
  }
}

// Each episode's wish and day, for a household that watches an hour a day.
fn order(wishes: [List<Task>]) -> List<(Int, Int)>? {
  bookings = try fit(wishes, in_days(0), 7 * 60)
  bookings.map(booking => (Int(booking.wish), time.days_between(in_days(0), booking.sitting.day)))
}

test "the more important wish goes first, unless that would lose the other" {
  hour = task(60, [(0, 2), (10, 12)])
  expect order([[hour, hour, hour], [hour]]) == [(0, 0), (0, 1), (0, 2), (1, 10)]
  expect order([[hour, hour, hour], [task(60, [(0, 2)])]]) == [(0, 0), (0, 1), (1, 2), (0, 10)]
}

test "a film isn't started if it would run over a finale" {
  expect order([[task(120, [(0, 2)])], [task(60, [(1, 1)])]]) == [(1, 1), (0, 2)]
}

test "a wrong choice is undone even if there are millions of orders before it shows" {
  var wishes: List<List<Task>> = [
    [task(60, [(0, 0), (100, 100)])],
    [task(60, [(0, 0), (60, 60)])],
    [task(60, [(60, 60)])],
  ]
  wishes.grow_by(10, List.filled(4, task(60, [(1, 50)])))
  in_usual_order = List.filled_by(40, i => (3 + i / 4, 1 + i))
  expect order(wishes) == [(1, 0)] + in_usual_order + [(2, 60), (0, 100)]
}

test "episodes that can't all fit have no order" {
  expect order([[task(120, [(0, 1)])], [task(120, [(0, 1)])]]) is none
  expect order([[task(60, [(5, 6)]), task(60, [(0, 4)])]]) is none
  expect order([[task(60, [])]]) is none
}

test "an order is found just when there is one" (seed: u64) {
  var rng = random.new(seed), wishes = List<List<Task>>(), shows = List<List<Slot>>()
  for _ in 0..rng.below(5) {
    var tasks = List<Task>(), slots = List<Slot>()
    for index in 0..rng.below(4) {
      minutes = 20 + rng.below(130)
      firsts = List.filled_by(1 + rng.below(2), window => index * 2 + window * 8 + rng.below(4))
      windows = firsts.map(first => (first, first + rng.below(5)))
      tasks.push(task(minutes, windows))
      days = windows.flat_map(((first, last)) => List.filled_by(last - first + 1, i => first + i))
      slots.push(Slot { minutes, days })
    }

    wishes.push(tasks)
    shows.push(slots)
  }

  expect (order(wishes) is not none) == thrift.can_watch_all(shows, 7 * 60)
}
