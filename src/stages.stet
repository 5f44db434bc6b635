// How a user describes a long job that's checked one stage at a time.
import ./task { CriticalTask, Timing }
import ./time { Span, Ticks }

must only panic explicitly

// `compute` turns the stage's input into its output, which starts as zeros. One run of it takes at
// most `cost`, including the comparison that follows.
pub data Stage {
  cost: Span,
  output_size: Size,
  compute: fn([u8], edit [u8]),
  // How long a run really takes on a given input. Without this, each run takes its declared cost.
  run_time: (fn([u8]) -> Span)? = none,
}

// The first stage gets the job's input, and each later one gets the agreed output of the one
// before.
//
// This is a type of its own, since one more field in CriticalTask would break the programs that
// take that apart with a pattern.
pub data StagedTask {
  period: Span,
  deadline: Span,
  offset: Ticks = 0,
  input_size: Size,
  stages: List<Stage>,
} where deadline <= period and stages.size > 0

// The same task, as a list of one stage.
pub fn StagedTask.of(task: CriticalTask) -> StagedTask {
  claim result.stages.size == 1 and result.input_size == task.input_size
  claim result.period == task.timing.period and result.offset == task.timing.offset
  claim result.deadline == task.timing.deadline and result.stages[0].cost == task.timing.cost
  claim every input: List<u8> { result.right_output(input) == task.right_output(input) }
  claim every input: List<u8> {
    result.is_over_cost(input) == (task.ticks_for(input) > task.timing.cost)
  }

  CriticalTask { timing, input_size, output_size, compute, run_time } = task
  Timing { period, deadline, cost, offset } = timing
  stage = Stage { cost, output_size, compute, run_time }
  StagedTask { period, deadline, offset, input_size, stages: [stage] }
}

// Each stage's share of the deadline.
pub fn StagedTask.slot(self) -> Ticks {
  claim result * @stages.size <= @deadline < (result + 1) * @stages.size

  @deadline / @stages.size
}

// The most bytes that any stage is given.
pub fn StagedTask.largest_input(self) -> Size {
  max(@input_size, @stages[..@stages.size - 1].map(stage => stage.output_size).max() else 0)
}

pub fn StagedTask.largest_output(self) -> Size {
  @stages.map(stage => stage.output_size).max() else panic("a task has at least one stage")
}

// What a run that no fault touches makes of this input. Only claims call this. Keep it apart from
// the kernel's own code, which they compare with it.
pub fn Stage.right_output(self, input: [u8]) -> List<u8> {
  var output = List.filled(@output_size, u8(0))
  @compute(input, edit output)
  output
}

// How long a run that no fault touches needs for this input.
pub spec fn Stage.ticks_for(self, input: [u8]) -> Int {
  require input.size <= Size.max_items()

  if @run_time is some(measure) { measure(input) } else { @cost }
}

// What the first `count` stages make of a job's input, one after another, if no fault touches them.
pub spec fn StagedTask.after_stages(self, count: Int, input: [u8]) -> [u8] {
  require count <= @stages.size, input.size <= Size.max_items()
  claim result.size <= Size.max_items()

  if count <= 0 {
    input
  } else {
    @stages[count - 1].right_output(@after_stages(count - 1, input))
  }
}

pub spec fn StagedTask.right_output(self, input: [u8]) -> [u8] {
  require input.size <= Size.max_items()

  @after_stages(@stages.size, input)
}

// Whether some stage needs longer than it declared, for what this input gives it.
pub spec fn StagedTask.is_over_cost(self, input: [u8]) -> Bool {
  require input.size <= Size.max_items()

  any index, stage in @stages { stage.ticks_for(@after_stages(index, input)) > stage.cost }
}

// Whether this is the time at which the task releases the job of this number.
pub spec fn StagedTask.releases(self, number: Int, at: Int) -> Bool {
  opaque

  number >= 1 and at == @offset + (number - 1) * @period
}

// Whether the slot of one of a job's stages ends this long after its release.
pub spec fn StagedTask.is_slot_end(self, elapsed: Int) -> Bool {
  opaque

  any stage in 0..@stages.size { elapsed == (stage + 1) * @slot() }
}

pub proof fn each_stage_has_a_slot_end(task: StagedTask, stage: Int) {
  require 0 <= stage < task.stages.size
  claim task.is_slot_end(stage * task.slot() + task.slot())
}
