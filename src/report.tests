// No two numbers are the same, so none can stand in for another.
const report = Report {
  released: 100,
  published: 90,
  corrections: 11,
  withheld_no_match: 3,
  withheld_late: 5,
  over_cost: 2,
  faults: 19,
  faults_too_close: 7,
  optional_finished: 40,
  optional_dropped: 6,
  critical_ticks: 600,
  third_run_ticks: 42,
  optional_ticks: 300,
  idle_ticks: 77,
  displaced_ticks: 31,
}

test "the withheld jobs are those with no match and those that were late" {
  expect report.withheld() == 8
}

test "each number is printed beside its own words" {
  expect "{report}" == """
    critical jobs  100 released, 90 published, 2 over cost
    faults         19, of which 7 came too close
    corrections    11
    withheld       3 with no match, 5 late
    optional jobs  40 finished, 6 dropped
    ticks          600 critical (42 in third runs), 300 optional, 77 idle
    displaced      31 ticks in which faults kept optional work waiting
    """
}

// Third runs are a part of the critical ticks. Displaced ticks are a wait, whatever caused it.
fn expect_tick_lines(critical: Size, third: Size, optional: Size, idle: Size, displaced: Size) {
  counts = Report {
    critical_ticks: critical,
    third_run_ticks: third,
    optional_ticks: optional,
    idle_ticks: idle,
    displaced_ticks: displaced,
  }

  expect "{counts}".lines().last_items(2) == [
    "ticks          {critical} critical ({third} in third runs), {optional} optional, {idle} idle",
    "displaced      {displaced} ticks in which faults kept optional work waiting",
  ]
}

test "the lines about ticks keep their form for 0 and 1" {
  expect_tick_lines(each(0, 1, 2), each(0, 1, 2), each(0, 1, 2), each(0, 1, 2), each(0, 1, 2))
}

test "and for any other numbers" (
  critical: Size,
  third: Size,
  optional: Size,
  idle: Size,
  displaced: Size,
) {
  expect_tick_lines(critical, third, optional, idle, displaced)
}
