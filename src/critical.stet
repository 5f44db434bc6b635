// Takes each job of one critical task through its runs.
import ./ballot { Ballot, Verdict }
import ../board { Board }
import ./faults { Damage }
import ./task { CriticalTask }
import ./time { Span, Ticks }

pub type Critical {
  pub readonly task: CriticalTask,
  pub readonly ballot: Ballot,
  // The job's saved input. Only a release writes it.
  input: List<u8>,
  // What the run that's under way will hand to the ballot.
  output: List<u8>,
  // How long one run of this job takes if nothing stops it.
  run_time: Span = 1,
  // How long the run that's under way has had.
  used: Ticks = 0,
  is_hung: Bool = false,
}

pub fn Critical.new(position: Size, take task: CriticalTask) -> Critical {
  ballot = Ballot.new(position, task.output_size)
  input = List.filled(task.input_size, u8(0))
  output = List.filled(task.output_size, u8(0))
  Critical { task, ballot, input, output }
}

// Saves the next job's input, and sets up its first run.
pub fn Critical.release(edit self, now: Ticks) {
  @ballot.open(now)
  @input.fill(0)
  Board.read_input(@ballot.job, edit @input)
  @run_time = if @task.run_time is some(measure) { measure(@input) } else { @task.timing.cost }
  @begin_run()
}

// Whether this job needs longer than its task declared.
pub fn Critical.is_over_cost(self) -> Bool { @run_time > @task.timing.cost }

// How long this job would hold the processor if no fault hit it.
pub fn Critical.fault_free_ticks(self) -> Int { 2 * min(@run_time, @task.timing.cost) }

// Returns how long the run has until it finishes, or until it's stopped at its declared cost.
pub fn Critical.ticks_left(self) -> Int {
  (if @will_finish() { @run_time } else { @task.timing.cost }) - @used
}

pub fn Critical.is_in_third_run(self) -> Bool { @ballot.runs == 2 }

// Spoils the run that's under way. The kernel only finds out as it would on real hardware, when the
// outputs differ or the run's time is up.
pub fn Critical.suffer(edit self, damage: Damage) {
  claim @input == old @input

  match damage {
    :flip(bit) => if @output.size > 0 { @output[bit / 8 % @output.size] ^= u8(1) << (bit % 8) }
    :hang => @is_hung = true
  }
}

// Gives the run some time. If that ends it, this returns what became of the job.
pub fn Critical.advance(edit self, ticks: Ticks, until: Ticks) -> Verdict? {
  require ticks <= @ticks_left()
  claim @input == old @input

  @used += ticks
  if @ticks_left() > 0 { return none }

  verdict = if @will_finish() { @ballot.cast(until, @output) } else { @ballot.abstain(until) }
  if verdict == :run_again { @begin_run() }
  verdict
}

pub fn Critical.expire(edit self, now: Ticks) { @ballot.expire(now) }

fn Critical.will_finish(self) -> Bool { not @is_hung and not @is_over_cost() }

// The whole calculation is done here, and the simulated time that it takes passes afterward.
fn Critical.begin_run(edit self) {
  @output.fill(0)
  @task.compute(@input, edit @output)
  @used = 0
  @is_hung = false
}
