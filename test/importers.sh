#!/bin/sh
# A program has to release from a project of its own, whichever of the package's calls it makes.
# README.md's examples cover the ones that aren't here.
set -eu
. test/importer/release.sh

expect_release mixed 'response times [31, 3]
task 1, job 1: 42 at 2
task 1, job 2: 42 at 22
task 0, job 1: 44 at 28' <<END
import drone/rerun { CriticalTask, Kernel, Stage, StagedPlan, StagedTask, Ticks, Timing }
import drone/rerun/board { Board, Job, OptionalEnd, Withheld }

$(drone)

fn main() {
  stages = [
    Stage { cost: 3, output_size: 1, compute: add_one },
    Stage { cost: 3, output_size: 2, compute: double },
  ]

  route = StagedTask { period: 40, deadline: 40, input_size: 1, stages }
  timing = Timing { period: 20, deadline: 10, cost: 1 }
  steering = CriticalTask { timing, input_size: 1, output_size: 2, compute: double }
  plan = StagedPlan.admit([route, StagedTask.of(steering)], fault_spacing: 20)
  Console.print("response times {plan.response_times}")

  var kernel = Kernel.staged(plan)
  with Board = Drone {} { kernel.run_until(40) }
}
END

expect_release the_rest 'task 0 may miss its deadline if a third run is needed
task 0, job 1: no_match at 6
1 withheld
task 0, job 1: no_match at 6
1 withheld' <<END
import drone/rerun { CriticalTask, Kernel, Plan, Span, StagedPlan, StagedTask, Ticks, Timing }
import drone/rerun/board { Board, Job, OptionalEnd, Withheld }

$(drone)

fn ticks_for(input: [u8]) -> Span { 1 + Int(input[0]) }

fn main() {
  timing = Timing { period: 10, deadline: 10, cost: 3 }
  task =
    CriticalTask { timing, input_size: 1, output_size: 1, compute: add_one, run_time: ticks_for }
  greedy = CriticalTask { ..task, timing: Timing { ..timing, cost: 4 }, compute: double }
  _ = StagedPlan.admit([StagedTask.of(greedy)], 50) catch refusal { Console.print("{refusal}") }

  for plan in [StagedPlan.of(Plan.admit([task], 50)), StagedPlan.admit([StagedTask.of(task)], 50)] {
    var kernel = Kernel.staged(plan, optional: [timing])
    with Board = Drone {} { kernel.run_until(10) }
    Console.print("{kernel.report.withheld()} withheld")
  }
}
END
