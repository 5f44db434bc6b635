#!/bin/sh
# A program that forbids unplanned panics has to release with plain calls of the kernel.
set -eu
. test/importer/release.sh

expect_release flight 'task 0, job 1: 42 at 9
task 0, job 4: 42 at 36' <<END
import drone/rerun { CriticalTask, Fault, Kernel, Plan, Ticks, Timing }
import drone/rerun/board { Board, Job, OptionalEnd, Withheld }

must only panic explicitly

$(drone)

fn main() {
  timing = Timing { period: 10, deadline: 10, cost: 3 }
  steering = CriticalTask { timing, input_size: 1, output_size: 2, compute: double }
  var kernel = Kernel.new(Plan.admit([steering], fault_spacing: 50))
  kernel.inject(Fault { at: 1, damage: :flip(5) })
  with Board = Drone {} {
    kernel.run_until(8)
    kernel.pause(0)
    kernel.run_until(25)
    kernel.resume(0)
    kernel.run_until(40)
  }
}
END
