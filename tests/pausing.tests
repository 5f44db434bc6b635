import rerun { Fault, Kernel, Plan, Report, Ticks, Timing }
import sim
import tasks
import rerun/board { Board, Job }
import ./rig { Recorder, right_output, start, task }

with Board = Recorder {}

fn lander(offset: Ticks = 0, optional: [Timing] = []) -> Kernel {
  start([task(10, 2, offset)], 50, optional: optional)
}

// Each of these lists a job's number, and the time at which it was read or published.
fn read_times() -> List<(Int, Int)> {
  Board.read_input.calls.map(call => (call.args.job.number, Int(call.args.job.released)))
}

fn publish_times() -> List<(Int, Int)> {
  Board.publish.calls.map(call => (call.args.job.number, Int(call.args.now)))
}

test "a paused task's releases are skipped, and leave a gap in its jobs' numbers" {
  var kernel = lander()
  kernel.run_until(5)
  kernel.pause(0)
  kernel.run_until(25)
  kernel.resume(0)
  kernel.run_until(40)
  expect read_times() == [(1, 0), (4, 30)] and publish_times() == [(1, 4), (4, 34)]
  expect kernel.report == Report { released: 2, published: 2, critical_ticks: 8, idle_ticks: 32 }
}

test "a release in that very tick is skipped after a pause, and happens after a resume" {
  var kernel = lander()
  kernel.run_until(10)
  kernel.pause(0)
  kernel.run_until(20)
  kernel.resume(0)
  kernel.run_until(30)
  expect read_times() == [(1, 0), (3, 20)] and publish_times() == [(1, 4), (3, 24)]
}

test "a task can be paused before the first tick, and its times still count from its offset" {
  var kernel = lander(offset: 3)
  kernel.pause(0)
  kernel.run_until(14)
  kernel.resume(0)
  kernel.run_until(30)
  job = Job { task: 0, number: 3, released: 23 }
  expect read_times() == [(3, 23)] and Board.events() == [:published(job, 27, right_output(job))]
}

test "optional work gets a paused task's time, and a fault in that time spoils nothing" {
  var kernel = lander(optional: [Timing { period: 10, deadline: 10, cost: 8 }])
  kernel.inject(Fault { at: 11, damage: :flip(0) })
  kernel.run_until(9)
  kernel.pause(0)
  kernel.run_until(31)
  expect Board.optional_ends() == [(10, :dropped), (18, :finished), (28, :finished)]
  expect kernel.report == Report {
    released: 1,
    published: 1,
    faults: 1,
    optional_finished: 2,
    optional_dropped: 1,
    critical_ticks: 4,
    optional_ticks: 23,
    idle_ticks: 4,
  }
}

test "a task is named by its position in the list, and not by its rank" {
  plan = Plan.admit([task(20, 3), task(10, 2)], 50)
  expect plan.response_times == [17, 6]

  var kernel = Kernel.new(plan)
  kernel.run_until(15)
  kernel.pause(1)
  kernel.run_until(40)
  expect Board.publications() == [(1, 4), (0, 10), (1, 14), (0, 26)]
  expect kernel.is_paused == [false, true]
}

test "pausing or resuming a second time does nothing" {
  var kernel = lander()
  for at in [5, 6] {
    kernel.run_until(at)
    kernel.pause(0)
  }

  for at in [7, 8] {
    kernel.run_until(at)
    kernel.resume(0)
  }

  kernel.run_until(20)
  expect publish_times() == [(1, 4), (2, 14)]
}

test "one resume undoes any number of pauses, and an early one isn't saved up" {
  var kernel = lander()
  kernel.resume(0)
  kernel.pause(0)
  kernel.run_until(10)
  kernel.pause(0)
  kernel.resume(0)
  kernel.run_until(20)
  expect publish_times() == [(2, 14)]
}

test "a position outside the list is the caller's mistake, even if there's an optional task" {
  is_pause = each(true, false)
  optional = List.filled(each(0, 2), Timing { period: 10, deadline: 10, cost: 1 })
  sim.allow_panics(1)
  expect tasks.isolated(() => {
    var kernel = lander(optional: optional)
    if is_pause { kernel.pause(1) } else { kernel.resume(1) }
  }) fails tasks.StopReport { .. }
}

test "a job that was released before the pause is still published on time" {
  var kernel = lander()
  kernel.inject(Fault { at: 0, damage: :flip(0) })
  kernel.run_until(each(1..6))
  kernel.pause(0)
  kernel.run_until(40)
  job = Job { task: 0, number: 1, released: 0 }
  expect read_times() == [(1, 0)] and Board.events() == [:published(job, 6, right_output(job))]
  expect kernel.report.critical_ticks == 6
}

test "a job that's late as a release is skipped is still reported, under its own number" {
  var kernel = start([task(5, 1), task(10, 2)], 50, [(0, :hang), (3, :hang), (5, :hang)])
  kernel.run_until(10)
  kernel.pause(1)
  kernel.run_until(30)
  expect Board.events().filter(event => event is :withheld(_, _, _))
    == [:withheld(Job { task: 1, number: 1, released: 0 }, 10, :late)]
  expect Board.reads().count(((job, _)) => job.task == 1) == 1
}
