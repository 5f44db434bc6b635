// A board that records what it's told, and tasks and kernels to run on it.
import rerun {
  CriticalTask, Damage, Fault, Kernel, Plan, Span, Stage, StagedPlan, StagedTask, Ticks, Timing,
}
import rerun/board { Board, Job, OptionalEnd, Withheld }

// Each case holds the job and the time.
pub type Event =
  | published(Job, Int, List<u8>)
  | withheld(Job, Int, Withheld)
  | optional(Job, Int, OptionalEnd)

// A reading holds the size of the buffer that came with it.
pub type Call = read(Job, Size) | ended(Event)

pub data Recorder {
  // One-byte inputs, which each task's jobs get in turn. Without these, a job gets `input_of`.
  inputs: List<u8> = [],
  calls: List<Call> = [],
}

pub Recorder is Board {
  fn read_input(edit self, job: Job, edit input: [u8]) {
    @calls.push(:read(job, input.size))
    if @inputs.is_empty() {
      input.copy_from(input_of(job, input.size))
    } else {
      input[0] = @inputs[(job.number - 1) % @inputs.size]
    }
  }

  fn publish(edit self, job: Job, now: Ticks, output: [u8]) {
    @calls.push(:ended(:published(job, now, copy output)))
  }

  fn withhold(edit self, job: Job, now: Ticks, reason: Withheld) {
    @calls.push(:ended(:withheld(job, now, reason)))
  }

  fn end_optional(edit self, job: Job, now: Ticks, end: OptionalEnd) {
    @calls.push(:ended(:optional(job, now, end)))
  }
}

pub fn Recorder.reads(self) -> List<(Job, Size)> {
  @calls.filter_map(call => if call is :read(job, size) { some((job, size)) } else { none })
}

pub fn Recorder.events(self) -> List<Event> {
  @calls.filter_map(call => if call is :ended(event) { some(event) } else { none })
}

// Lists each published job's task, and the time of its output.
pub fn Recorder.publications(self) -> List<(Int, Int)> {
  @events().filter_map(event => {
    if event is :published(job, now, _) { some((Int(job.task), now)) } else { none }
  })
}

// Each of these lists the time of an ending, and what the board was told then.
pub fn Recorder.outputs(self) -> List<(Int, List<u8>)> {
  @events().filter_map(event => {
    if event is :published(_, now, output) { some((now, output)) } else { none }
  })
}

pub fn Recorder.withholdings(self) -> List<(Int, Withheld)> {
  @events().filter_map(event => {
    if event is :withheld(_, now, reason) { some((now, reason)) } else { none }
  })
}

pub fn Recorder.optional_ends(self) -> List<(Int, OptionalEnd)> {
  @events().filter_map(event => {
    if event is :optional(_, now, end) { some((now, end)) } else { none }
  })
}

// Calculations on one byte.
pub fn add_one(input: [u8], edit output: [u8]) { output[0] = input[0] +% 1 }
pub fn double(input: [u8], edit output: [u8]) { output[0] = input[0] *% 2 }

pub fn four_ticks(_input: [u8]) -> Span { 4 }

pub const first_job = Job { task: 0, number: 1, released: 0 }

// Jobs get different inputs, so that one can't pass with another's output.
pub fn input_of(job: Job, size: Size) -> List<u8> {
  List.filled_by(size, at => u8.wrap(at / 2 + if at % 2 == 0 { job.task } else { job.number }))
}

pub fn right_output(job: Job, input_size: Size = 2, output_size: Size = 2) -> List<u8> {
  stage_output(0, input_of(job, input_size), output_size)
}

pub fn stage_output(stage: Size, input: [u8], output_size: Size) -> List<u8> {
  var output = List.filled(output_size, u8(0))
  calculate(input, edit output, stage)
  output
}

// This adds to its output, so it goes wrong unless each run starts with zeros. It reads its
// input from the end, so it also goes wrong if that has the wrong size. No stage can stand in for
// another, since each adds its own position.
fn calculate(input: [u8], edit output: [u8], stage: Size) {
  for at in 0..output.size {
    byte = if input.is_empty() { u8(1) } else { input[input.size - 1 - at % input.size] }
    output[at] = output[at] +% u8.wrap(stage) +% if at % 2 == 0 { byte } else { ~byte }
  }
}

// Over its cost, a real calculation might never end. So this one mustn't even be started then.
fn calculate_within(input: [u8], edit output: [u8], stage: Size, cost: Span, run_times: [Span]) {
  if choose_run_time(input, run_times) > cost { panic("a stage that's over its cost was computed") }
  calculate(input, edit output, stage)
}

// Lets a stage's input choose how long its runs take.
pub fn choose_run_time(input: [u8], run_times: [Span]) -> Span {
  run_times[input.sum(byte => Int(byte)) % run_times.size]
}

// A task whose jobs are due at the next release.
pub fn task(period: Span, cost: Span, offset: Ticks = 0) -> CriticalTask {
  timing = Timing { period, deadline: period, cost, offset }
  CriticalTask { timing, input_size: 2, output_size: 2, compute: calculate(_, _, 0) }
}

// The same task, with runs that really take one of these times.
pub fn taking(task: CriticalTask, run_times: List<Span>) -> CriticalTask {
  CriticalTask {
    ..task,
    compute: calculate_within(_, _, 0, task.timing.cost, run_times),
    run_time: choose_run_time(_, run_times),
  }
}

// A stage for this position in its task, whose runs really take one of these times.
pub fn stage_of(position: Size, cost: Span, output_size: Size, run_times: List<Span>) -> Stage {
  Stage {
    cost,
    output_size,
    compute: calculate_within(_, _, position, cost, run_times),
    run_time: choose_run_time(_, run_times),
  }
}

// Each of these admits the tasks, and returns their kernel with the faults injected.
pub fn start(
  tasks: [CriticalTask],
  fault_spacing: Span = 100,
  faults: [(Ticks, Damage)] = [],
  optional: [Timing] = [],
) -> Kernel {
  with_faults(Kernel.new(Plan.admit(tasks, fault_spacing), optional), faults)
}

pub fn start_staged(
  tasks: [StagedTask],
  fault_spacing: Span = 10,
  faults: [(Ticks, Damage)] = [],
  optional: [Timing] = [],
) -> Kernel {
  with_faults(Kernel.staged(StagedPlan.admit(tasks, fault_spacing), optional), faults)
}

fn with_faults(take kernel: Kernel, faults: [(Ticks, Damage)]) -> Kernel {
  for (at, damage) in faults { kernel.inject(Fault { at, damage }) }
  kernel
}
