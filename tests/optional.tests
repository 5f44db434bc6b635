import rerun { CriticalTask, Fault, Kernel, Plan, Report, Span, Ticks, Timing }
import rerun/board { Board, Job, OptionalEnd }
import ./rig { Recorder, taking, task }

with Board = Recorder {}

const first_job = Job { task: 0, number: 1, released: 0 }

fn chore(cost: Span, deadline: Span, offset: Ticks = 0) -> Timing {
  Timing { period: 20, deadline, cost, offset }
}

fn run_with(critical: [CriticalTask], optional: [Timing], faults: [Ticks]) -> Report {
  var kernel = Kernel.new(Plan.admit(critical, 100), optional)
  for at in faults { kernel.inject(Fault { at, damage: :flip(0) }) }
  kernel.run_until(20)
  kernel.report
}

test "optional work uses the reserve when there's no fault" {
  report = run_with([task(20, 6)], [chore(8, 20)], [])
  expect Board.events().last() == :optional(first_job, 20, :finished)
  expect report.optional_ticks == 8 and report.idle_ticks == 0 and report.displaced_ticks == 0
}

test "a third run takes the reserve back, and the optional job is dropped at its deadline" {
  report = run_with([task(20, 6)], [chore(7, 19)], [0])
  expect Board.publications() == [(0, 18)]
  expect Board.events().last() == :optional(first_job, 19, :dropped)
  expect report.displaced_ticks == 6 and report.optional_dropped == 1
}

test "a critical release preempts optional work at once, however near its deadline is" {
  _ = run_with([task(20, 2, offset: 1)], [chore(2, 2)], [1])
  expect Board.events()[0] == :optional(first_job, 2, :dropped) and Board.publications() == [(0, 7)]
}

test "work is displaced even if it arrives after the third run has ended" {
  // The third run takes ticks 4 and 5, which moves the second task's end from 8 to 10.
  report = run_with([task(20, 2), task(20, 2)], [chore(2, 2, offset: 8)], [0])
  expect report.displaced_ticks == 2 and report.optional_dropped == 1
}

test "a third run displaces nothing if no optional work is waiting" {
  report = run_with([task(20, 2)], [chore(2, 2, offset: 6)], [0])
  expect report.corrections == 1 and report.displaced_ticks == 0 and report.optional_finished == 1
}

test "the report says that displaced ticks were a wait, and not work that was lost" {
  optional = Timing { period: 100, deadline: 100, cost: 1 }
  var kernel = Kernel.new(Plan.admit([task(100, 30)], 100), [optional])
  kernel.inject(Fault { at: 0, damage: :flip(0) })
  kernel.run_until(100)
  expect "{kernel.report}" == """
    critical jobs  1 released, 1 published, 0 over cost
    faults         1, of which 0 came too close
    corrections    1
    withheld       0 with no match, 0 late
    optional jobs  1 finished, 0 dropped
    ticks          90 critical (30 in third runs), 1 optional, 9 idle
    displaced      30 ticks in which faults kept optional work waiting
    """
}

test "the report doesn't blame third runs for the time that a hung run took" {
  optional = Timing { period: 30, deadline: 30, cost: 28 }
  var kernel = Kernel.new(Plan.admit([taking(task(30, 10), [1])], 100), [optional])
  kernel.inject(Fault { at: 0, damage: :hang })
  kernel.run_until(30)
  expect Board.publications() == [(0, 12)]
  expect "{kernel.report}".lines().last_items(2) == [
    "ticks          12 critical (1 in third runs), 18 optional, 0 idle",
    "displaced      10 ticks in which faults kept optional work waiting",
  ]
}

test "an earlier optional task goes first" {
  _ = run_with([], [chore(3, 20), chore(1, 3)], [])
  expect Board.events()
    == [:optional(first_job, 3, :finished), :optional(Job { ..first_job, task: 1 }, 3, :dropped)]
}

test "more optional tasks than fit in one word of the bitmap run in order" {
  chores = List.filled(130, Timing { period: 200, deadline: 200, cost: 1 })
  var kernel = Kernel.new(Plan.admit([task(200, 1)], 100), chores)
  kernel.run_until(200)
  expect Board.end_optional.calls.map(call => (call.args.job.task, call.args.now, call.args.end))
    == List.filled_by(130, position => (Size(position), Ticks(position + 3), OptionalEnd.finished))
}
