// A board that records what it's told, and tasks to run on it.
import rerun { CriticalTask, Span, Ticks, Timing }
import rerun/board { Board, Job, OptionalEnd, Withheld }

// Each case holds the job and the time.
pub type Event =
  | published(Job, Int, List<u8>)
  | withheld(Job, Int, Withheld)
  | optional(Job, Int, OptionalEnd)

pub data Recorder { events: List<Event> = [], reads: Int = 0 }

pub Recorder is Board {
  fn read_input(edit self, job: Job, edit input: [u8]) {
    @reads += 1
    input.copy_from(input_of(job))
  }

  fn publish(edit self, job: Job, now: Ticks, output: [u8]) {
    @events.push(:published(job, now, copy output))
  }

  fn withhold(edit self, job: Job, now: Ticks, reason: Withheld) {
    @events.push(:withheld(job, now, reason))
  }

  fn end_optional(edit self, job: Job, now: Ticks, end: OptionalEnd) {
    @events.push(:optional(job, now, end))
  }
}

// Lists each published job's task, and the time of its output.
pub fn Recorder.publications(self) -> List<(Int, Int)> {
  var found = List<(Int, Int)>()
  for event in @events {
    if event is :published(job, now, _) { found.push((job.task, now)) }
  }

  found
}

// Jobs get different inputs, so that one can't pass with another's output.
pub fn input_of(job: Job) -> [u8; 2] { [u8.wrap(job.task), u8.wrap(job.number)] }

pub fn right_output(job: Job) -> List<u8> { [u8.wrap(job.number), ~u8.wrap(job.task)] }

// This adds to its output, so it goes wrong unless each run starts with zeros.
fn calculate(input: [u8], edit output: [u8]) {
  output[0] = output[0] +% input[1]
  output[1] = output[1] +% ~input[0]
}

fn always(_input: [u8], ticks: Span) -> Span { ticks }

pub fn task_of(timing: Timing) -> CriticalTask {
  CriticalTask { timing, input_size: 2, output_size: 2, compute: calculate }
}

// A task whose jobs are due at the next release.
pub fn task(period: Span, cost: Span, offset: Ticks = 0) -> CriticalTask {
  task_of(Timing { period, deadline: period, cost, offset })
}

// The same task, with runs that really take this long.
pub fn taking(task: CriticalTask, ticks: Span) -> CriticalTask {
  CriticalTask { ..task, run_time: always(_, ticks) }
}
