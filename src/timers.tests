// Lists the time and the index of each alarm before `end`, and whether it's a release. Each job
// goes on for this many slots.
fn alarms(cycles: [Cycle], end: Ticks, slots: Size = 1) -> List<(Int, Int, Bool)> {
  var timers = Timers.new(cycles), seen = List<(Int, Int, Bool)>()
  var slots_left = List.filled(cycles.size, 0)
  while timers.quiet_until(end) < end {
    now = timers.quiet_until(end)
    if now > 0 and seen.last()?.0 != now { expect timers.due(now - 1) is none }
    index = timers.due(now) else panic("an alarm is due")
    is_release = timers.is_release(index)
    seen.push((now, index, is_release))
    if is_release { timers.pass_release(index) }
    slots_left[index] = if is_release { slots } else { slots_left[index] - 1 }
    timers.rearm(index, starts_slot: slots_left[index] > 0)
  }

  seen
}

test "releases and deadlines come in order of time, and then of index" {
  cycles = [
    Cycle.whole(Timing { period: 4, deadline: 4, cost: 1, offset: 2 }),
    Cycle.whole(Timing { period: 6, deadline: 1, cost: 1 }),
  ]

  expect alarms(cycles, 11) == [
    (0, 1, true),
    (1, 1, false),
    (2, 0, true),
    (6, 0, true),
    (6, 1, true),
    (7, 1, false),
    (10, 0, true),
  ]
}

test "each slot that a job starts ends with an alarm, and no other does" {
  cycle = Cycle { period: 10, slot: 3, next_release: 1 }
  expect alarms([cycle], 15, slots: 0) == [(1, 0, true), (11, 0, true)]
  expect alarms([cycle], 15, slots: 2)
    == [(1, 0, true), (4, 0, false), (7, 0, false), (11, 0, true), (14, 0, false)]
}

test "a slot that ends at the next release shares its alarm" {
  cycle = Cycle { period: 6, slot: 3, next_release: 0 }
  expect alarms([cycle], 10, slots: 2) == [(0, 0, true), (3, 0, false), (6, 0, true), (9, 0, false)]
}

test "with no tasks, nothing is ever due" {
  var timers = Timers.new([])
  expect timers.quiet_until(9) == 9 and timers.due(9) is none
}
