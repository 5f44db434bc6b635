// Runs millions of stages, with faults as close as the plan allows, and says how long that took. It
// fails unless every job publishes the right output within its response time.
import random
import rerun { Fault, Kernel, Span, Stage, StagedPlan, StagedTask, Ticks }
import rerun/board { Board, Job, OptionalEnd, Withheld }

const stages_per_flight = 3_000_000

type Checker { stage_count: Span, response_times: List<Span>, problems: Int = 0 }

Checker is Board {
  fn read_input(self, job: Job, edit input: [u8]) { input.store_le64(0, u64(job.number)) }

  fn publish(edit self, job: Job, now: Ticks, output: [u8]) {
    is_late = now - job.released > @response_times[job.task]
    if is_late or output.load_le64(0) != u64(job.number + @stage_count) { @problems += 1 }
  }

  fn withhold(edit self, _job: Job, _now: Ticks, _reason: Withheld) { @problems += 1 }
  fn end_optional(self, _job: Job, _now: Ticks, _end: OptionalEnd) {}
}

fn add_one(input: [u8], edit output: [u8]) { output.store_le64(0, input.load_le64(0) +% 1) }

fn fly(task_count: Span, stage_count: Span) -> Bool {
  // Two runs of every stage take about half of the processor, and outputs differ in size.
  var rng = random.new(1)
  tasks = List.filled_by(task_count, _ => {
    slot = task_count * rng.between(100, 500)
    stages = List.filled_by(stage_count, _ => Stage {
      cost: slot / (4 * task_count) - rng.below(5),
      output_size: rng.between(8, 24),
      compute: add_one,
    })

    period = slot * stage_count + rng.below(stage_count)
    StagedTask { period, deadline: period, input_size: 8, stages }
  })

  fault_spacing = task_count * 500
  start = Clock.monotonic()
  plan = StagedPlan.admit(tasks, fault_spacing)
  admitted = Clock.monotonic()

  var kernel = Kernel.staged(plan)
  var checker = Checker { stage_count, response_times: plan.response_times }
  with Board = edit checker {
    while kernel.report.published * stage_count < stages_per_flight
        and kernel.report.withheld() == 0 {
      kernel.inject(Fault { at: kernel.now + fault_spacing / 2, damage: :flip(rng.below(128)) })
      kernel.run_until(kernel.now + fault_spacing)
    }
  }

  report = kernel.report
  elapsed = Clock.monotonic() - admitted
  Console.print("{task_count} tasks of {stage_count} stages: admitted in {admitted - start}")
  Console.print("  {report.published} jobs in {elapsed}")
  Console.print("  {report.corrections} corrections and {checker.problems} problems")
  checker.problems == 0
    and report.corrections > 0
    and report.published >= report.released - task_count
}

fn main() -> u8 {
  if fly(8, 20) and fly(10_000, 20) and fly(1, 1_000_000) { 0 } else { 1 }
}
