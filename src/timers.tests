test "releases and deadlines come in order of time, and then of index" {
  var timers = Timers.new([
    Timing { period: 4, deadline: 4, cost: 1, offset: 2 },
    Timing { period: 6, deadline: 1, cost: 1 },
  ])

  var seen = List<(Int, Int, Bool)>()
  while timers.quiet_until(11) < 11 {
    now = timers.quiet_until(11)
    if now > 0 and seen.last()?.0 != now { expect timers.due(now - 1) is none }
    index = timers.due(now) else panic("an alarm is due")
    seen.push((now, index, timers.rearm(index)))
  }

  expect seen == [
    (0, 1, true),
    (1, 1, false),
    (2, 0, true),
    (6, 0, true),
    (6, 1, true),
    (7, 1, false),
    (10, 0, true),
  ]
}

test "with no tasks, nothing is ever due" {
  var timers = Timers.new([])
  expect timers.quiet_until(9) == 9 and timers.due(9) is none
}
