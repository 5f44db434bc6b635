import rerun { CriticalTask, Plan, Ticks }
import rerun/board { Board, Job, OptionalEnd, Withheld }
import ./rig { Recorder, first_job, right_output, start, taking, task }

with Board = Recorder {}

test "a job runs twice on one reading of its input, and then publishes once" {
  var kernel = start([task(10, 3)])
  kernel.run_until(5)
  expect Board.events().is_empty()

  kernel.run_until(10)
  expect Board.events() == [:published(first_job, 6, right_output(first_job))]
    and Board.reads().size == 1
  expect kernel.report.critical_ticks == 6 and kernel.report.idle_ticks == 4
}

test "a more urgent job preempts a run, which then carries on where it was" {
  var kernel = start([task(40, 4), task(10, 1, offset: 3)])
  kernel.run_until(20)
  expect Board.publications() == [(1, 5), (0, 10), (1, 15)]
}

test "runs that end early give their time back" {
  var kernel = start([taking(task(10, 3), [1])])
  kernel.run_until(20)
  expect Board.publications() == [(0, 2), (0, 12)] and kernel.report.over_cost == 0
}

test "a job that's over its cost is stopped and withheld, and no other job pays for it" {
  var kernel = start([taking(task(10, 2), [1000]), task(20, 2)])
  kernel.run_until(10)
  expect Board.events()[0] == :withheld(first_job, 4, :no_match)
  expect Board.publications() == [(1, 8)]
  expect kernel.report.over_cost == 1 and kernel.report.withheld() == 1
}

test "each job's own input decides how long it takes, and whether it's over its cost" {
  // The inputs of jobs 1 to 4 choose 1, 4, 2 and 3 ticks.
  var kernel = start([taking(task(10, 3), [3, 1, 4, 2])])
  kernel.run_until(40)
  expect Board.publications() == [(0, 2), (0, 24), (0, 36)] and kernel.report.over_cost == 1
  expect Board.events()[1] == :withheld(Job { task: 0, number: 2, released: 10 }, 16, :no_match)
}

test "a job's input and output each have the size that was declared for it" {
  input_size = each(0, 1, 5, 300)
  output_size = each(0, 1, 5, 300)
  var kernel = start([CriticalTask { ..task(10, 3), input_size, output_size }])
  kernel.run_until(10)
  expect Board.reads() == [(first_job, input_size)]
  expect Board.events()
    == [:published(first_job, 6, right_output(first_job, input_size, output_size))]
}

test "a kernel with no tasks is idle" {
  var kernel = start([], 1)
  kernel.run_until(1 << 60)
  expect kernel.now == 1 << 60 and kernel.report.idle_ticks == 1 << 60
}

test "it runs to the end of time" {
  most = 1 << 60
  var kernel = start([task(most, most / 4, offset: most - 1), task(most / 2, 1)], most)
  kernel.run_until(most)
  expect Board.publications() == [(1, 2), (1, most / 2 + 2)] and kernel.report.released == 3
}

test "more tasks than fit in one word of the bitmap run in order" {
  var kernel = start(List.filled(130, task(1000, 1)), 1000)
  kernel.run_until(1000)
  expect Board.publications() == List.filled_by(130, position => (Int(position), 2 * position + 2))
}

// A program with these patterns would stop compiling if either type gained a field.
test "a task and a plan can be taken apart with every field named" {
  plan = Plan.admit([task(10, 3)], 100)
  Plan { tasks, fault_spacing: _, ranking: _, response_times } = plan
  CriticalTask { timing, input_size: _, output_size: _, compute: _, run_time: _ } = tasks[0]
  expect timing.cost == 3 and response_times == [9]
}

// This board fills in only the first job's input.
type Forgetful {}

Forgetful is Board {
  fn read_input(self, job: Job, edit input: [u8]) {
    if job.number == 1 { input.fill(9) }
  }

  fn publish(self, _job: Job, _now: Ticks, _output: [u8]) {}
  fn withhold(self, _job: Job, _now: Ticks, _reason: Withheld) {}
  fn end_optional(self, _job: Job, _now: Ticks, _end: OptionalEnd) {}
}

test "nothing of one job's input is left for the next" with Board = Forgetful {} {
  var kernel = start([task(10, 3)])
  kernel.run_until(20)
  expect Board.publish.calls.map(call => call.args.output) == [[9, 246], [0, 255]]
}
