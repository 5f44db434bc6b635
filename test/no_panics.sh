#!/bin/sh
# A program that forbids unplanned panics has to release with plain calls of the kernel.
# README.md's last example is one too, with an ordinary task.
set -eu
. test/importer/release.sh

# The pause skips job 2. Jobs 1 and 3 hand their last stage an input that puts it over its cost.
expect_release over_cost 'task 0, job 1: no_match at 46
task 0, job 3: no_match at 166
2 released, 2 over cost, 1 corrected
34 critical ticks, 2 in third runs' <<END
import drone/rerun { Fault, Kernel, Span, Stage, StagedPlan, StagedTask, Ticks }
import drone/rerun/board { Board, Job, OptionalEnd, Withheld }

must only panic explicitly

$(drone)

fn add_twenty(input: [u8], edit output: [u8]) {
  if input.size != 1 or output.size != 1 { panic("the buffers have their declared sizes") }
  output[0] = input[0] +% 20
}

fn ticks_for(input: [u8]) -> Span {
  if input.size != 1 { panic("the input has its declared size") }
  if input[0] > 30 { 99 } else { 2 }
}

fn main() {
  outer = Stage { cost: 3, output_size: 1, compute: add_one, run_time: ticks_for }
  middle = Stage { cost: 3, output_size: 1, compute: add_twenty }
  task = StagedTask { period: 60, deadline: 60, input_size: 1, stages: [outer, middle, outer] }
  var kernel = Kernel.staged(StagedPlan.admit([task], fault_spacing: 10))
  kernel.inject(Fault { at: 1, damage: :flip(5) })
  with Board = Drone {} {
    kernel.run_until(8)
    kernel.pause(0)
    kernel.run_until(65)
    kernel.resume(0)
    kernel.run_until(180)
  }

  report = kernel.report
  Console.print(
    "{report.released} released, {report.over_cost} over cost, {report.corrections} corrected"
  )
  Console.print("{report.critical_ticks} critical ticks, {report.third_run_ticks} in third runs")
}
END

# A guard's proof doesn't look at its function's callers, so this shows each fact for every plan,
# position and time.
expect_release any_flight 'the response time is at most 9
task 0, job 1: 42 at 6
the response time is at most 29
task 0, job 1: 44 at 26' <<END
import drone/rerun {
  CriticalTask, Fault, Kernel, Plan, Stage, StagedPlan, StagedTask, Ticks, Timing,
}
import drone/rerun/board { Board, Job, OptionalEnd, Withheld }

must only panic explicitly

$(drone)

fn rely_on(kernel: Kernel, now: Ticks, task_count: Size) {
  require kernel.now == now, kernel.is_paused.size == task_count
}

fn fly(edit kernel: Kernel, task_count: Size, end: Ticks) uses Board {
  require kernel.now == 0, kernel.is_paused.size == task_count

  kernel.run_until(end)
  rely_on(kernel, end, task_count)
  for position in 0..task_count {
    kernel.pause(position)
    rely_on(kernel, end, task_count)
    kernel.inject(Fault { at: end, damage: :hang })
    rely_on(kernel, end, task_count)
    kernel.resume(position)
    rely_on(kernel, end, task_count)
  }
}

fn fly_ordinary(tasks: [CriticalTask], optional: [Timing], end: Ticks) uses Board, Console {
  plan = Plan.admit(tasks, fault_spacing: 50)
  for position in 0..tasks.size {
    Console.print("the response time is at most {plan.response_times[position]}")
  }

  var kernel = Kernel.new(plan, optional)
  fly(edit kernel, tasks.size, end)
}

fn fly_staged(tasks: [StagedTask], optional: [Timing], end: Ticks) uses Board, Console {
  plan = StagedPlan.admit(tasks, fault_spacing: 50)
  for position in 0..tasks.size {
    Console.print("the response time is at most {plan.response_times[position]}")
  }

  var kernel = Kernel.staged(plan, optional)
  fly(edit kernel, tasks.size, end)
}

fn main() {
  timing = Timing { period: 10, deadline: 10, cost: 3 }
  steering = CriticalTask { timing, input_size: 1, output_size: 2, compute: double }
  stages: List<Stage> = [
    Stage { cost: 3, output_size: 1, compute: add_one },
    Stage { cost: 3, output_size: 2, compute: double },
  ]

  route = StagedTask { period: 40, deadline: 40, input_size: 1, stages }
  with Board = Drone {} {
    fly_ordinary([steering], [timing], 10)
    fly_staged([route], [timing], 40)
  }
}
END
