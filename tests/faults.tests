import rerun { CriticalTask, Damage, Fault, Kernel, Plan, Ticks }
import rerun/board { Board, Job }
import ./rig { Recorder, right_output, taking, task }

with Board = Recorder {}

const first_job = Job { task: 0, number: 1, released: 0 }

fn run_with(tasks: [CriticalTask], faults: [(Ticks, Damage)], end: Ticks) -> Kernel {
  var kernel = Kernel.new(Plan.admit(tasks, 100))
  for (at, damage) in faults { kernel.inject(Fault { at, damage }) }
  kernel.run_until(end)
  kernel
}

test "a third run corrects a fault in any tick of the first two" {
  damage: Damage = each(:flip(0), :flip(15), :flip(1000), :hang)
  report = run_with([task(9, 3)], [(each(0..6), damage)], 9).report
  expect Board.events() == [:published(first_job, 9, right_output(first_job))]
    and Board.reads().size == 1
  expect report.corrections == 1 and report.third_run_ticks == 3
}

test "a fault does nothing while the processor is idle" {
  report = run_with([task(10, 3)], [(each(6..10), :flip(0))], 20).report
  expect Board.publications() == [(0, 6), (0, 16)]
  expect report.faults == 1 and report.corrections == 0
}

test "a fault hits the run that has the processor, and not one that's preempted" {
  _ = run_with([task(40, 4), task(20, 1, offset: 3)], [(3, :flip(0))], 20)
  expect Board.publications() == [(1, 6), (0, 11)]
}

test "a run that hangs is stopped at its declared cost" {
  _ = run_with([taking(task(20, 5), [1])], [(0, :hang)], 20)
  expect Board.publications() == [(0, 7)]
}

test "two faults in one job withhold its output, and the next job is unharmed" {
  report = run_with([task(10, 3)], [(4, :flip(1)), (0, :flip(0))], 20).report
  expect Board.events()[0] == :withheld(first_job, 9, :no_match)
  expect Board.publications() == [(0, 16)]
  expect report.withheld_no_match == 1 and report.faults_too_close == 1
}

test "when faults use more than the reserve, a late job is withheld at its deadline" {
  report = run_with([task(10, 2), task(10, 2)], [(0, :hang), (6, :hang)], 20).report
  expect Board.events()[1] == :withheld(Job { ..first_job, task: 1 }, 10, :late)
  expect Board.publications() == [(0, 6), (0, 14), (1, 18)] and report.withheld_late == 1
}

// No vote could tell this from a good job. Admission keeps it away from faults that are as
// declared.
test "two faults that do the very same damage outvote the truth, and are reported as too close" {
  report = run_with([task(10, 3)], [(0, :flip(0)), (3, :flip(0))], 10).report
  expect Board.events() == [:published(first_job, 6, [0, 255])] and report.faults_too_close == 1
}

// The damage can only be seen from outside if two runs suffer it.
test "a flip counts bits from the lowest of the first byte, and wraps around the output" {
  bit = each(0..130)
  wide = CriticalTask { ..task(10, 3), output_size: 7 }
  _ = run_with([wide], [(0, :flip(bit)), (3, :flip(bit))], 10)
  [:published(_, _, output)] = Board.events() else panic("the two runs agree")
  right = right_output(first_job, output_size: 7)
  expect (output + [0]).load_le64(0) ^ (right + [0]).load_le64(0) == u64(1) << (bit % 56)
}

test "faults that are exactly the spacing apart aren't too close" {
  report = run_with([], [(0, :hang), (100, :hang), (199, :hang), (199, :hang)], 200).report
  expect report.faults == 4 and report.faults_too_close == 2
}

fn do_nothing(_input: [u8], edit _output: [u8]) {}

test "an empty output has no bit to flip" {
  silent = CriticalTask { ..task(10, 3), output_size: 0, compute: do_nothing }
  _ = run_with([silent], [(0, :flip(3))], 10)
  expect Board.events() == [:published(first_job, 6, [])]
}
