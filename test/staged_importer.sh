#!/bin/sh
# A program that runs a staged task beside an ordinary one has to release from a project of its own.
set -eu
. test/importer/release.sh

expect_release mixed 'response times [31, 3]
task 1, job 1: 42 at 2
task 1, job 2: 42 at 22
task 0, job 1: 44 at 28' <<END
import drone/rerun { CriticalTask, Kernel, Stage, StagedPlan, StagedTask, Ticks, Timing }
import drone/rerun/board { Board, Job, OptionalEnd, Withheld }

$(drone)

fn main() {
  stages = [
    Stage { cost: 3, output_size: 1, compute: add_one },
    Stage { cost: 3, output_size: 2, compute: double },
  ]

  route = StagedTask { period: 40, deadline: 40, input_size: 1, stages }
  timing = Timing { period: 20, deadline: 10, cost: 1 }
  steering = CriticalTask { timing, input_size: 1, output_size: 2, compute: double }
  plan = StagedPlan.admit([route, StagedTask.of(steering)], fault_spacing: 20)
  Console.print("response times {plan.response_times}")

  var kernel = Kernel.staged(plan)
  with Board = Drone {} { kernel.run_until(40) }
}
END
