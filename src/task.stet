// How a user describes work.
import ./time { Span, Ticks }

// A task releases a job at `offset`, and again after each `period`. The job has `deadline` ticks
// from its release, and one run of it takes at most `cost`, including the comparison that follows.
//
// A task has one set of buffers, so each of its jobs has to end before the next is released.
pub data Timing { period: Span, deadline: Span, cost: Span, offset: Ticks = 0 }
  where deadline <= period

// `compute` turns a job's saved input into its output, which starts as zeros. A stored function
// can't use ports or keep state, so only a fault can make two runs differ.
pub data CriticalTask {
  timing: Timing,
  input_size: Size,
  output_size: Size,
  compute: fn([u8], edit [u8]),
  // How long a run really takes on a given input. Without this, each run takes its declared cost.
  run_time: (fn([u8]) -> Span)? = none,
}

// What a run that no fault touches makes of this input. Only claims call this. Keep it apart from
// the kernel's own code, which they compare with it.
pub fn CriticalTask.right_output(self, input: [u8]) -> List<u8> {
  var output = List.filled(@output_size, u8(0))
  @compute(input, edit output)
  output
}

// How long a run that no fault touches needs for this input.
pub spec fn CriticalTask.ticks_for(self, input: [u8]) -> Int {
  if @run_time is some(measure) { measure(input) } else { @timing.cost }
}

// Whether this is the time at which the task releases the job of this number.
pub spec fn Timing.releases(self, number: Int, at: Int) -> Bool {
  opaque

  number >= 1 and at == @offset + (number - 1) * @period
}
