// How a user describes a long job that's checked one stage at a time.
import ./task { CriticalTask, Timing }
import ./time { Span, Ticks }

must only panic explicitly

// `compute` turns the stage's input into its output, which starts as zeros. One run of it takes at
// most `cost`, including the comparison that follows.
pub data Stage {
  cost: Span,
  output_size: Size,
  compute: fn([u8], edit [u8]),
  // How long a run really takes on a given input. Without this, each run takes its declared cost.
  run_time: (fn([u8]) -> Span)? = none,
}

// The first stage gets the job's input, and each later one gets the agreed output of the one
// before.
//
// This is a type of its own, since one more field in CriticalTask would break the programs that
// take that apart with a pattern.
pub data StagedTask {
  period: Span,
  deadline: Span,
  offset: Ticks = 0,
  input_size: Size,
  stages: List<Stage>,
} where deadline <= period and stages.size > 0

// The same task, as a list of one stage.
pub fn StagedTask.of(task: CriticalTask) -> StagedTask {
  CriticalTask { timing, input_size, output_size, compute, run_time } = task
  Timing { period, deadline, cost, offset } = timing
  stage = Stage { cost, output_size, compute, run_time }
  StagedTask { period, deadline, offset, input_size, stages: [stage] }
}

// Each stage's share of the deadline.
pub fn StagedTask.slot(self) -> Ticks {
  claim result * @stages.size <= @deadline < (result + 1) * @stages.size

  @deadline / @stages.size
}
