import rerun { Span, Ticks, Timing }
import rerun/board { Board, Job, OptionalEnd }
import ./rig { Recorder, first_job, start, taking, task }

with Board = Recorder {}

fn chore(cost: Span, deadline: Span, offset: Ticks = 0) -> Timing {
  Timing { period: 20, deadline, cost, offset }
}

test "optional work uses the reserve when there's no fault" {
  var kernel = start([task(20, 6)], optional: [chore(8, 20)])
  kernel.run_until(20)
  report = kernel.report
  expect Board.events().last() == :optional(first_job, 20, :finished)
  expect report.optional_ticks == 8 and report.idle_ticks == 0 and report.displaced_ticks == 0
}

test "a third run takes the reserve back, and the optional job is dropped at its deadline" {
  var kernel = start([task(20, 6)], faults: [(0, :flip(0))], optional: [chore(7, 19)])
  kernel.run_until(20)
  report = kernel.report
  expect Board.publications() == [(0, 18)]
  expect Board.events().last() == :optional(first_job, 19, :dropped)
  expect report.displaced_ticks == 6 and report.optional_dropped == 1
}

test "a critical release preempts optional work at once, however near its deadline is" {
  var kernel = start([task(20, 2, offset: 1)], faults: [(1, :flip(0))], optional: [chore(2, 2)])
  kernel.run_until(20)
  expect Board.events()[0] == :optional(first_job, 2, :dropped) and Board.publications() == [(0, 7)]
}

test "work is displaced even if it arrives after the third run has ended" {
  // The third run takes ticks 4 and 5, which moves the second task's end from 8 to 10.
  var kernel =
    start([task(20, 2), task(20, 2)], faults: [(0, :flip(0))], optional: [chore(2, 2, offset: 8)])
  kernel.run_until(20)
  report = kernel.report
  expect report.displaced_ticks == 2 and report.optional_dropped == 1
}

test "a third run displaces nothing if no optional work is waiting" {
  var kernel = start([task(20, 2)], faults: [(0, :flip(0))], optional: [chore(2, 2, offset: 6)])
  kernel.run_until(20)
  report = kernel.report
  expect report.corrections == 1 and report.displaced_ticks == 0 and report.optional_finished == 1
}

test "the report says that displaced ticks were a wait, and not work that was lost" {
  optional = Timing { period: 100, deadline: 100, cost: 1 }
  var kernel = start([task(100, 30)], faults: [(0, :flip(0))], optional: [optional])
  kernel.run_until(100)
  expect "{kernel.report}" == """
    critical jobs  1 released, 1 published, 0 over cost
    faults         1, of which 0 came too close
    corrections    1
    withheld       0 with no match, 0 late
    optional jobs  1 finished, 0 dropped
    ticks          90 critical (30 in third runs), 1 optional, 9 idle
    displaced      30 ticks in which faults kept optional work waiting
    """
}

test "the report doesn't blame third runs for the time that a hung run took" {
  optional = Timing { period: 30, deadline: 30, cost: 28 }
  var kernel = start([taking(task(30, 10), [1])], faults: [(0, :hang)], optional: [optional])
  kernel.run_until(30)
  expect Board.publications() == [(0, 12)]
  expect "{kernel.report}".lines().last_items(2) == [
    "ticks          12 critical (1 in third runs), 18 optional, 0 idle",
    "displaced      10 ticks in which faults kept optional work waiting",
  ]
}

test "an earlier optional task goes first" {
  var kernel = start([], optional: [chore(3, 20), chore(1, 3)])
  kernel.run_until(20)
  expect Board.events()
    == [:optional(first_job, 3, :finished), :optional(Job { ..first_job, task: 1 }, 3, :dropped)]
}

test "more optional tasks than fit in one word of the bitmap run in order" {
  chores = List.filled(130, Timing { period: 200, deadline: 200, cost: 1 })
  var kernel = start([task(200, 1)], optional: chores)
  kernel.run_until(200)
  expect Board.end_optional.calls.map(call => (call.args.job.task, call.args.now, call.args.end))
    == List.filled_by(130, position => (Size(position), Ticks(position + 3), OptionalEnd.finished))
}
