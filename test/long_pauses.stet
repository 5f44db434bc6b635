// Pauses and resumes 10,000 tasks millions of times, with faults as close as the plan allows, and
// says how long that took. It fails unless just the jobs that were due outside a pause are
// released, and each of those publishes the right output within its response time.
import random
import rerun { CriticalTask, Fault, Kernel, Plan, Ticks, Timing }
import rerun/board { Board, Job, OptionalEnd, Withheld }

const task_count = 10_000
const fault_spacing = 500 * task_count
const legs = 500

type Checker { plan: Plan, is_paused: List<Bool>, problems: Int = 0 }

Checker is Board {
  fn read_input(edit self, job: Job, edit input: [u8]) {
    is_usual = job.released == (job.number - 1) * @plan.tasks[job.task].timing.period
    if @is_paused[job.task] or not is_usual { @problems += 1 }
    input.store_le64(0, u64(job.number))
  }

  fn publish(edit self, job: Job, now: Ticks, output: [u8]) {
    is_late = now - job.released > @plan.response_times[job.task]
    if is_late or output.load_le64(0) != 3 * u64(job.number) { @problems += 1 }
  }

  fn withhold(edit self, _job: Job, _now: Ticks, _reason: Withheld) { @problems += 1 }
  fn end_optional(self, _job: Job, _now: Ticks, _end: OptionalEnd) {}
}

fn triple(input: [u8], edit output: [u8]) { output.store_le64(0, 3 * input.load_le64(0)) }

fn main() -> u8 {
  // With no task paused, two runs of every job would take about two thirds of the processor.
  var rng = random.new(1)
  tasks = List.filled_by(task_count, _ => {
    period = task_count * rng.between(100, 500)
    timing = Timing { period, deadline: period, cost: period / (3 * task_count) }
    CriticalTask { timing, input_size: 8, output_size: 8, compute: triple }
  })

  plan = Plan.admit(tasks, fault_spacing)
  var kernel = Kernel.new(plan)
  var checker = Checker { plan, is_paused: List.filled(task_count, false) }
  var due = 0
  start = Clock.monotonic()
  for leg in 1..=legs {
    // Every task is paused for the last leg, so that every job has time to end.
    end = kernel.now + fault_spacing
    for position, task in tasks {
      checker.is_paused[position] = leg == legs or rng.chance(0.3)
      if checker.is_paused[position] {
        kernel.pause(position)
      } else {
        kernel.resume(position)
        due += end.ceil_div(task.timing.period) - kernel.now.ceil_div(task.timing.period)
      }
    }

    kernel.inject(Fault { at: kernel.now + fault_spacing / 2, damage: :flip(rng.below(64)) })
    with Board = edit checker { kernel.run_until(end) }
  }

  report = kernel.report
  Console.print("{report.published} of {due} jobs in {Clock.monotonic() - start}")
  Console.print("  {report.corrections} corrections and {checker.problems} problems")
  is_complete = report.released == due and report.published == due
  if is_complete and checker.problems == 0 and report.corrections > 0 { 0 } else { 1 }
}
