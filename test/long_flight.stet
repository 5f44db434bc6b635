// Runs millions of jobs, with faults as close as the plan allows, and says how long that took. It
// fails unless every job publishes the right output within its response time. A tick is a
// microsecond.
import random
import rerun { Kernel, Plan, Span, StagedPlan, Timing }
import ./flight/checker { Checker, draw_ordinary_tasks, fault_spacing_for, fly_leg }

const jobs_per_flight = 5_000_000

fn fly(task_count: Span) -> Bool {
  var rng = random.new(1)
  tasks = draw_ordinary_tasks(edit rng, task_count, size: 16)
  fault_spacing = fault_spacing_for(task_count)
  start = Clock.monotonic()
  plan = Plan.admit(tasks, fault_spacing)
  admitted = Clock.monotonic()

  background = Timing { period: fault_spacing, deadline: fault_spacing, cost: fault_spacing / 3 }
  var kernel = Kernel.new(plan, [background]), checker = Checker.new(StagedPlan.of(plan))
  while kernel.report.released < jobs_per_flight { fly_leg(edit kernel, edit checker, edit rng) }

  report = kernel.report
  ns_per_job = (Clock.monotonic() - admitted).micros() * 1000 / report.released
  Console.print("{task_count} tasks: admitted in {admitted - start}, {ns_per_job} ns a job")
  checker.passes(report) and report.published >= report.released - task_count
}

fn main() -> u8 {
  if fly(8) and fly(64) and fly(1000) and fly(10_000) { 0 } else { 1 }
}
