// Whole flights in which several rules meet. Every job's input is 21.
import rerun { CriticalTask, Damage, Span, Stage, StagedTask, Ticks, Timing }
import rerun/board { Board, Job }
import ./rig { Recorder, add_one, double, first_job, four_ticks, start, start_staged, taking }

with Board = Recorder { inputs: [21] }

fn timing(period: Span, cost: Span) -> Timing { Timing { period, deadline: period, cost } }

// Its right output is 42.
fn doubler(period: Span, cost: Span) -> CriticalTask {
  CriticalTask { timing: timing(period, cost), input_size: 1, output_size: 1, compute: double }
}

// Its right output is 44.
fn route() -> StagedTask {
  stages = [
    Stage { cost: 3, output_size: 1, compute: add_one },
    Stage { cost: 3, output_size: 1, compute: double },
  ]

  StagedTask { period: 40, deadline: 40, input_size: 1, stages }
}

test "two flips of one bit in one tick undo each other" {
  var kernel = start([doubler(10, 3)], 50, [(1, :flip(0)), (1, :flip(8))])
  kernel.run_until(10)
  report = kernel.report
  expect Board.events() == [:published(first_job, 6, [42])]
  expect report.faults == 2 and report.faults_too_close == 1 and report.corrections == 0
}

test "a first and a third run with the same damage outvote a clean second one" {
  var kernel = start([doubler(10, 2)], 50, [(0, :flip(0)), (4, :flip(8))])
  kernel.run_until(10)
  expect Board.events() == [:published(first_job, 6, [43])]
  expect kernel.report.corrections == 1 and kernel.report.faults_too_close == 1
}

test "a pause that begins and ends within one job skips nothing" {
  var kernel = start_staged([route()], 10, [(21, :hang)])
  kernel.run_until(10)
  kernel.pause(0)
  kernel.run_until(30)
  kernel.resume(0)
  kernel.run_until(80)
  second_job = Job { task: 0, number: 2, released: 40 }
  expect Board.events() == [:published(first_job, 29, [44]), :published(second_job, 66, [44])]
  expect kernel.report.corrections == 1 and kernel.report.critical_ticks == 27
}

test "in one tick, the board hears of tasks by rank, and of a late job before the next is read" {
  faults: List<(Ticks, Damage)> = [(0, :hang), (3, :hang), (5, :hang)]
  var kernel = start([doubler(5, 1), doubler(10, 2)], 50, faults, [timing(10, 1)])
  kernel.run_until(10)
  earlier = Board.calls.size
  kernel.run_until(11)
  expect Board.publications() == [(0, 3), (0, 8)] and kernel.report.displaced_ticks == 2
  expect Board.calls[earlier..] == [
    :read(Job { task: 0, number: 3, released: 10 }, 1),
    :ended(:withheld(Job { ..first_job, task: 1 }, 10, :late)),
    :read(Job { task: 1, number: 2, released: 10 }, 1),
    :ended(:optional(first_job, 10, :dropped)),
  ]
}

test "a paused task's over-cost stage is withheld, and a hang in it displaces nothing" {
  var task = route()
  task.stages[1].run_time = four_ticks
  var kernel = start_staged([task], 10, [(22, :hang)], [timing(40, 30)])
  kernel.run_until(10)
  kernel.pause(0)
  kernel.run_until(80)
  expect Board.events() == [
    :withheld(first_job, 26, :no_match),
    :optional(first_job, 40, :dropped),
    :optional(Job { task: 0, number: 2, released: 40 }, 70, :finished),
  ]

  report = kernel.report
  expect report.released == 1 and report.over_cost == 1 and report.displaced_ticks == 0
  expect report.critical_ticks == 12 and report.optional_ticks == 58 and report.idle_ticks == 10
}

test "a job is over its cost once its stage begins, even if it never gets the processor" {
  tasks = [doubler(12, 2), doubler(12, 2), taking(doubler(12, 1), [2])]
  var kernel = start(tasks, 50, [(0, :hang), (6, :hang)])
  kernel.run_until(12)
  expect kernel.report.over_cost == 1

  kernel.run_until(13)
  expect Board.events() == [
    :published(first_job, 6, [42]),
    :published(Job { ..first_job, task: 1 }, 12, [42]),
    :withheld(Job { ..first_job, task: 2 }, 12, :late),
  ]

  report = kernel.report
  expect report.released == 6 and report.corrections == 2 and report.over_cost == 2
}
