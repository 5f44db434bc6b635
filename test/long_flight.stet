// Runs millions of jobs, with faults as close as the plan allows, and says how long that took. It
// fails unless every job publishes the right output within its response time. A tick is a
// microsecond.
import random
import rerun { CriticalTask, Fault, Kernel, Plan, Span, Ticks, Timing }
import rerun/board { Board, Job, OptionalEnd, Withheld }

const jobs_per_flight = 5_000_000

type Checker { response_times: List<Span>, problems: Int = 0 }

Checker is Board {
  fn read_input(self, job: Job, edit input: [u8]) { input.store_le64(0, u64(job.number)) }

  fn publish(edit self, job: Job, now: Ticks, output: [u8]) {
    is_late = now - job.released > @response_times[job.task]
    if is_late or output.load_le64(8) != 3 * u64(job.number) { @problems += 1 }
  }

  fn withhold(edit self, _job: Job, _now: Ticks, _reason: Withheld) { @problems += 1 }
  fn end_optional(self, _job: Job, _now: Ticks, _end: OptionalEnd) {}
}

fn triple(input: [u8], edit output: [u8]) { output.store_le64(8, 3 * input.load_le64(0)) }

fn fly(task_count: Span) -> Bool {
  // Two runs of every job take about two thirds of the processor.
  var rng = random.new(1)
  tasks = List.filled_by(task_count, _ => {
    period = task_count * rng.between(100, 500)
    timing = Timing { period, deadline: period, cost: period / (3 * task_count) }
    CriticalTask { timing, input_size: 16, output_size: 16, compute: triple }
  })

  fault_spacing = task_count * 500
  start = Clock.monotonic()
  plan = Plan.admit(tasks, fault_spacing)
  admitted = Clock.monotonic()

  background = Timing { period: fault_spacing, deadline: fault_spacing, cost: fault_spacing / 3 }
  var kernel = Kernel.new(plan, [background])
  var checker = Checker { response_times: plan.response_times }
  with Board = edit checker {
    while kernel.report.released < jobs_per_flight {
      kernel.inject(Fault { at: kernel.now + fault_spacing / 2, damage: :flip(rng.below(128)) })
      kernel.run_until(kernel.now + fault_spacing)
    }
  }

  report = kernel.report
  ns_per_job = (Clock.monotonic() - admitted).micros() * 1000 / report.released
  Console.print("{task_count} tasks: admitted in {admitted - start}, {ns_per_job} ns a job")
  Console.print("  {report.corrections} corrections and {checker.problems} problems")
  checker.problems == 0
    and report.corrections > 0
    and report.published >= report.released - task_count
}

fn main() -> u8 {
  if fly(8) and fly(64) and fly(1000) and fly(10_000) { 0 } else { 1 }
}
