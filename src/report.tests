// No two numbers are the same, so none can stand in for another.
const report = Report {
  released: 100,
  published: 90,
  corrections: 11,
  withheld_no_match: 3,
  withheld_late: 5,
  over_cost: 2,
  faults: 19,
  faults_too_close: 7,
  optional_finished: 40,
  optional_dropped: 6,
  critical_ticks: 600,
  third_run_ticks: 42,
  optional_ticks: 300,
  idle_ticks: 77,
  displaced_ticks: 31,
}

test "the withheld jobs are those with no match and those that were late" {
  expect report.withheld() == 8
}

test "each number is printed beside its own words" {
  expect "{report}" == """
    critical jobs  100 released, 90 published, 2 over cost
    faults         19, of which 7 came too close
    corrections    11
    withheld       3 with no match, 5 late
    optional jobs  40 finished, 6 dropped
    ticks          600 critical, 300 optional, 77 idle
    displaced      31 ticks of optional work, by 42 of third runs
    """
}
