import rerun { CriticalTask, Damage }
import rerun/board { Board, Job }
import ./rig { Recorder, first_job, right_output, start, taking, task }

with Board = Recorder {}

test "a third run corrects a fault in any tick of the first two" {
  damage: Damage = each(:flip(0), :flip(15), :flip(1000), :hang)
  var kernel = start([task(9, 3)], faults: [(each(0..6), damage)])
  kernel.run_until(9)
  expect Board.events() == [:published(first_job, 9, right_output(first_job))]
    and Board.reads().size == 1
  expect kernel.report.corrections == 1 and kernel.report.third_run_ticks == 3
}

test "a fault does nothing while the processor is idle" {
  var kernel = start([task(10, 3)], faults: [(each(6..10), :flip(0))])
  kernel.run_until(20)
  expect Board.publications() == [(0, 6), (0, 16)]
  expect kernel.report.faults == 1 and kernel.report.corrections == 0
}

test "a fault hits the run that has the processor, and not one that's preempted" {
  var kernel = start([task(40, 4), task(20, 1, offset: 3)], faults: [(3, :flip(0))])
  kernel.run_until(20)
  expect Board.publications() == [(1, 6), (0, 11)]
}

test "a run that hangs is stopped at its declared cost" {
  var kernel = start([taking(task(20, 5), [1])], faults: [(0, :hang)])
  kernel.run_until(20)
  expect Board.publications() == [(0, 7)]
}

test "two faults in one job withhold its output, and the next job is unharmed" {
  var kernel = start([task(10, 3)], faults: [(4, :flip(1)), (0, :flip(0))])
  kernel.run_until(20)
  expect Board.events()[0] == :withheld(first_job, 9, :no_match)
  expect Board.publications() == [(0, 16)]
  expect kernel.report.withheld_no_match == 1 and kernel.report.faults_too_close == 1
}

test "when faults use more than the reserve, a late job is withheld at its deadline" {
  var kernel = start([task(10, 2), task(10, 2)], faults: [(0, :hang), (6, :hang)])
  kernel.run_until(20)
  expect Board.events()[1] == :withheld(Job { ..first_job, task: 1 }, 10, :late)
  expect Board.publications() == [(0, 6), (0, 14), (1, 18)] and kernel.report.withheld_late == 1
}

// No vote could tell this from a good job. Admission keeps it away from faults that are as
// declared.
test "two faults that do the very same damage outvote the truth, and are reported as too close" {
  var kernel = start([task(10, 3)], faults: [(0, :flip(0)), (3, :flip(0))])
  kernel.run_until(10)
  expect Board.events() == [:published(first_job, 6, [0, 255])]
    and kernel.report.faults_too_close == 1
}

// The damage can only be seen from outside if two runs suffer it.
test "a flip counts bits from the lowest of the first byte, and wraps around the output" {
  bit = each(0..130)
  wide = CriticalTask { ..task(10, 3), output_size: 7 }
  var kernel = start([wide], faults: [(0, :flip(bit)), (3, :flip(bit))])
  kernel.run_until(10)
  [:published(_, _, output)] = Board.events() else panic("the two runs agree")
  right = right_output(first_job, output_size: 7)
  expect (output + [0]).load_le64(0) ^ (right + [0]).load_le64(0) == u64(1) << (bit % 56)
}

test "faults that are exactly the spacing apart aren't too close" {
  var kernel = start([], faults: [(0, :hang), (100, :hang), (199, :hang), (199, :hang)])
  kernel.run_until(200)
  expect kernel.report.faults == 4 and kernel.report.faults_too_close == 2
}

fn do_nothing(_input: [u8], edit _output: [u8]) {}

test "an empty output has no bit to flip" {
  silent = CriticalTask { ..task(10, 3), output_size: 0, compute: do_nothing }
  var kernel = start([silent], faults: [(0, :flip(3))])
  kernel.run_until(10)
  expect Board.events() == [:published(first_job, 6, [])]
}
