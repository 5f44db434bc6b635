// The run that's under way of one task's stage.
import ./buffers { fill_with_zeros }
import ./faults { Damage }
import ./stages { Stage }
import ./time { Span, Ticks }

pub type Run {
  // What the run will hand to the ballot, if it finishes.
  pub readonly output: List<u8>,
  // The stage's declared cost, kept here because it's read at every event.
  pub readonly cost: Span = 1,
  // How long one run of this stage takes if nothing stops it.
  pub readonly run_time: Span = 1,
  // How long this run has had.
  pub readonly used: Ticks = 0,
  pub readonly is_hung: Bool = false,
}

pub fn Run.new(largest_output: Size) -> Run { Run { output: List.filled(largest_output, u8(0)) } }

// Finds how long each of this stage's runs needs, and how long it's allowed.
pub inline fn Run.measure(edit self, stage: Stage, input: [u8]) {
  @cost = stage.cost
  @run_time = if stage.run_time is some(ticks_for) { ticks_for(input) } else { stage.cost }
}

// Starts any run of the stage that was last measured, whether it's the first or a later one.
pub inline fn Run.start(edit self, stage: Stage, input: [u8]) {
  proved require @cost == stage.cost, @run_time == stage.ticks_for(input)

  if @is_over_cost() {
    // It will be stopped before anything reads its bytes.
    @output.truncate(stage.output_size)
    @output.grow_to(stage.output_size, 0)
  } else {
    compute_afresh(stage, input, edit @output)
  }

  @used = 0
  @is_hung = false
}

// The whole calculation is done here, and the simulated time that it takes passes afterward.
// Nothing can stop it partway, so it's only for a stage that's within its cost.
fn compute_afresh(stage: Stage, input: [u8], edit output: List<u8>) {
  proved require stage.ticks_for(input) <= stage.cost
  claim output == stage.right_output(input), output.size == stage.output_size

  fill_with_zeros(edit output, stage.output_size)
  stage.compute(input, edit output)
}

// Whether the stage needs longer than it declared.
pub fn Run.is_over_cost(self) -> Bool { @run_time > @cost }

pub fn Run.will_finish(self) -> Bool { not @is_hung and not @is_over_cost() }

// Returns how long the run has until it finishes, or until it's stopped at its declared cost.
pub fn Run.ticks_left(self) -> Int {
  (if @will_finish() { @run_time } else { @cost }) - @used
}

// How long a run of this stage holds the processor if no fault hits it.
pub fn Run.fault_free_ticks(self) -> Int { min(@run_time, @cost) }

// Gives the run some time, which isn't enough to end it.
pub inline fn Run.spend(edit self, ticks: Ticks) {
  proved require ticks < @ticks_left()

  @used += ticks
}

pub inline fn Run.suffer(edit self, damage: Damage) {
  match damage {
    :flip(bit) => if @output.size > 0 { @output[bit / 8 % @output.size] ^= u8(1) << (bit % 8) }
    :hang => @is_hung = true
  }
}
