// Pauses and resumes 10,000 tasks millions of times, with faults as close as the plan allows, and
// says how long that took. It fails unless just the jobs that were due outside a pause are
// released, and each of those publishes the right output within its response time.
import random
import rerun { Kernel, Plan, StagedPlan }
import ./flight/checker { Checker, draw_ordinary_tasks, fault_spacing_for, fly_leg }

const task_count = 10_000
const legs = 500

fn main() -> u8 {
  var rng = random.new(1)
  tasks = draw_ordinary_tasks(edit rng, task_count, size: 8)
  plan = Plan.admit(tasks, fault_spacing_for(task_count))
  var kernel = Kernel.new(plan), checker = Checker.new(StagedPlan.of(plan))
  var due = 0
  start = Clock.monotonic()
  for leg in 1..=legs {
    end = kernel.now + plan.fault_spacing
    for position, task in tasks {
      // Every task is paused for the last leg, so that every job has time to end.
      is_paused = leg == legs or rng.chance(0.3)
      checker.set_paused(position, is_paused)
      if is_paused {
        kernel.pause(position)
      } else {
        kernel.resume(position)
        due += end.ceil_div(task.timing.period) - kernel.now.ceil_div(task.timing.period)
      }
    }

    fly_leg(edit kernel, edit checker, edit rng)
  }

  report = kernel.report
  Console.print("{report.published} of {due} jobs in {Clock.monotonic() - start}")
  if checker.passes(report) and report.released == due and report.published == due { 0 } else { 1 }
}
