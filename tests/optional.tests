import rerun { CriticalTask, Fault, Kernel, Plan, Report, Span, Ticks, Timing }
import rerun/board { Board, Job, OptionalEnd }
import ./rig { Recorder, task }

with Board = Recorder {}

const first_job = Job { task: 0, number: 1, released: 0 }

fn chore(cost: Span, deadline: Span, offset: Ticks = 0) -> Timing {
  Timing { period: 20, deadline, cost, offset }
}

fn run_with(critical: [CriticalTask], optional: [Timing], faults: [Ticks]) -> Report {
  var kernel = Kernel.new(Plan.admit(critical, 100), optional)
  for at in faults { kernel.inject(Fault { at, damage: :flip(0) }) }
  kernel.run_until(20)
  kernel.report
}

test "optional work uses the reserve when there's no fault" {
  report = run_with([task(20, 6)], [chore(8, 20)], [])
  expect Board.events.last() == :optional(first_job, 20, :finished)
  expect report.optional_ticks == 8 and report.idle_ticks == 0 and report.displaced_ticks == 0
}

test "a third run takes the reserve back, and the optional job is dropped at its deadline" {
  report = run_with([task(20, 6)], [chore(7, 19)], [0])
  expect Board.publications() == [(0, 18)]
  expect Board.events.last() == :optional(first_job, 19, :dropped)
  expect report.displaced_ticks == 6 and report.optional_dropped == 1
}

test "a critical release preempts optional work at once, however near its deadline is" {
  _ = run_with([task(20, 2, offset: 1)], [chore(2, 2)], [1])
  expect Board.events[0] == :optional(first_job, 2, :dropped) and Board.publications() == [(0, 7)]
}

test "work is displaced even if it arrives after the third run has ended" {
  // The third run takes ticks 4 and 5, which moves the second task's end from 8 to 10.
  report = run_with([task(20, 2), task(20, 2)], [chore(2, 2, offset: 8)], [0])
  expect report.displaced_ticks == 2 and report.optional_dropped == 1
}

test "a third run displaces nothing if no optional work is waiting" {
  report = run_with([task(20, 2)], [chore(2, 2, offset: 6)], [0])
  expect report.corrections == 1 and report.displaced_ticks == 0 and report.optional_finished == 1
}

test "an earlier optional task goes first" {
  _ = run_with([], [chore(3, 20), chore(1, 3)], [])
  expect Board.events
    == [:optional(first_job, 3, :finished), :optional(Job { ..first_job, task: 1 }, 3, :dropped)]
}

test "more optional tasks than fit in one word of the bitmap run in order" {
  chores = List.filled(130, Timing { period: 200, deadline: 200, cost: 1 })
  var kernel = Kernel.new(Plan.admit([task(200, 1)], 100), chores)
  kernel.run_until(200)
  expect Board.end_optional.calls.map(call => (call.args.job.task, call.args.now, call.args.end))
    == List.filled_by(130, position => (Size(position), Ticks(position + 3), OptionalEnd.finished))
}
