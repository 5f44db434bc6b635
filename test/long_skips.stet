// Skips 10 million releases of a task of one stage, and then of 1,000, and says how long each took.
// It fails unless the two take about as long, and the job after the pause is the only one.
import rerun { Kernel, Span, Stage, StagedPlan, StagedTask, Ticks }
import rerun/board { Board, Job, OptionalEnd, Withheld }

const period = 10_000
const pause_end = 100_000_000_000

type Listener { heard: List<Text> = [] }

Listener is Board {
  fn read_input(edit self, job: Job, edit _input: [u8]) { @heard.push("read {job.number}") }

  fn publish(edit self, job: Job, now: Ticks, _output: [u8]) {
    @heard.push("published {job.number} at {now}")
  }

  fn withhold(edit self, job: Job, _now: Ticks, _reason: Withheld) {
    @heard.push("withheld {job.number}")
  }

  fn end_optional(self, _job: Job, _now: Ticks, _end: OptionalEnd) {}
}

fn add_one(input: [u8], edit output: [u8]) { output[0] = input[0] +% 1 }

// Returns how long the flight took, or none if it went wrong.
fn fly(stage_count: Span, published_at: Ticks) -> Duration? {
  stages = List.filled(stage_count, Stage { cost: 1, output_size: 1, compute: add_one })
  task = StagedTask { period, deadline: period, input_size: 1, stages }
  var kernel = Kernel.staged(StagedPlan.admit([task], period)), listener = Listener {}
  start = Clock.monotonic()
  with Board = edit listener {
    kernel.pause(0)
    kernel.run_until(pause_end)
    kernel.resume(0)
    kernel.run_until(pause_end + period)
  }

  elapsed = Clock.monotonic() - start
  Console.print("{stage_count} stages: {elapsed}, {listener.heard.join(" and ")}")
  is_right = listener.heard == ["read 10000001", "published 10000001 at {published_at}"]
    and kernel.report.critical_ticks == 2 * stage_count
  if is_right { elapsed } else { none }
}

fn main() -> u8 {
  one_stage = fly(1, 100_000_000_002) else return 1
  many_stages = fly(1000, 100_000_009_992) else return 1

  // The margin is for a busy machine, since other scripts run beside this one.
  if many_stages < one_stage * 10 + 1s { 0 } else { 1 }
}
