// What the long flights share: their tasks, their faults, and a board that checks every job.
import random { Rng }
import rerun { CriticalTask, Fault, Kernel, Report, Span, StagedPlan, Ticks, Timing }
import rerun/board { Board, Job, OptionalEnd, Withheld }

type Expected { period: Span, response_time: Span, stage_count: Size, is_paused: Bool = false }

// Counts a problem for each job that's released at an unusual time or during a pause, and for each
// that's withheld, or is published wrong or after its response time. Every stage has to be
// `add_one`, and every offset 0.
pub type Checker { tasks: List<Expected>, fault_spacing: Span, problems: Int = 0 }

pub fn Checker.new(plan: StagedPlan) -> Checker {
  tasks = List.filled_by(plan.tasks.size, position => Expected {
    period: plan.tasks[position].period,
    response_time: plan.response_times[position],
    stage_count: plan.tasks[position].stages.size,
  })

  Checker { tasks, fault_spacing: plan.fault_spacing }
}

pub fn Checker.set_paused(edit self, position: Size, is_paused: Bool) {
  @tasks[position].is_paused = is_paused
}

// Prints how the flight went, and returns whether it met faults and had no problem.
pub fn Checker.passes(self, report: Report) -> Bool {
  Console.print("  {report.corrections} corrections and {@problems} problems")
  @problems == 0 and report.corrections > 0
}

Checker is Board {
  fn read_input(edit self, job: Job, edit input: [u8]) {
    task = @tasks[job.task]
    if task.is_paused or job.released != (job.number - 1) * task.period { @problems += 1 }
    store_count(edit input, u64(job.number))
  }

  fn publish(edit self, job: Job, now: Ticks, output: [u8]) {
    task = @tasks[job.task]
    is_late = now - job.released > task.response_time
    if is_late or load_count(output) != u64(job.number + task.stage_count) { @problems += 1 }
  }

  fn withhold(edit self, _job: Job, _now: Ticks, _reason: Withheld) { @problems += 1 }
  fn end_optional(self, _job: Job, _now: Ticks, _end: OptionalEnd) {}
}

// Runs for one fault spacing with a flip halfway, so that faults are as close as the plan allows.
pub fn fly_leg(edit kernel: Kernel, edit checker: Checker, edit rng: Rng) {
  spacing = checker.fault_spacing
  kernel.inject(Fault { at: kernel.now + spacing / 2, damage: :flip(rng.below(128)) })
  with Board = edit checker { kernel.run_until(kernel.now + spacing) }
}

pub fn add_one(input: [u8], edit output: [u8]) { store_count(edit output, load_count(input) +% 1) }

// A buffer's last 8 bytes hold a count.
fn load_count(buffer: [u8]) -> u64 { buffer.load_le64(buffer.size - 8) }
fn store_count(edit buffer: [u8], count: u64) { buffer.store_le64(buffer.size - 8, count) }

// No slot that `draw_slot` gives is longer than this.
pub fn fault_spacing_for(task_count: Span) -> Span { task_count * 500 }

pub fn draw_slot(edit rng: Rng, task_count: Span) -> Span { task_count * rng.between(100, 500) }

// Two runs of every job take about two thirds of the processor.
pub fn draw_ordinary_tasks(edit rng: Rng, task_count: Span, size: Size) -> List<CriticalTask> {
  List.filled_by(task_count, _ => {
    period = draw_slot(edit rng, task_count)
    timing = Timing { period, deadline: period, cost: period / (3 * task_count) }
    CriticalTask { timing, input_size: size, output_size: size, compute: add_one }
  })
}
