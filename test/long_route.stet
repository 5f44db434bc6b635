// Runs millions of stages, with faults as close as the plan allows, and says how long that took. It
// fails unless every job publishes the right output within its response time.
import random
import rerun { Kernel, Span, Stage, StagedPlan, StagedTask }
import ./flight/checker { Checker, add_one, draw_slot, fault_spacing_for, fly_leg }

const stages_per_flight = 3_000_000

fn fly(task_count: Span, stage_count: Span) -> Bool {
  // Two runs of every stage take about half of the processor, and outputs differ in size.
  var rng = random.new(1)
  tasks = List.filled_by(task_count, _ => {
    slot = draw_slot(edit rng, task_count)
    stages = List.filled_by(stage_count, _ => Stage {
      cost: slot / (4 * task_count) - rng.below(5),
      output_size: rng.between(8, 24),
      compute: add_one,
    })

    period = slot * stage_count + rng.below(stage_count)
    StagedTask { period, deadline: period, input_size: 8, stages }
  })

  start = Clock.monotonic()
  plan = StagedPlan.admit(tasks, fault_spacing_for(task_count))
  admitted = Clock.monotonic()

  var kernel = Kernel.staged(plan), checker = Checker.new(plan)
  while kernel.report.published * stage_count < stages_per_flight
      and kernel.report.withheld() == 0 {
    fly_leg(edit kernel, edit checker, edit rng)
  }

  report = kernel.report
  elapsed = Clock.monotonic() - admitted
  Console.print("{task_count} tasks of {stage_count} stages: admitted in {admitted - start}")
  Console.print("  {report.published} jobs in {elapsed}")
  checker.passes(report) and report.published >= report.released - task_count
}

fn main() -> u8 {
  if fly(8, 20) and fly(10_000, 20) and fly(1, 1_000_000) { 0 } else { 1 }
}
