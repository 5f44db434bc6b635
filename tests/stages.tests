import rerun { Damage, Span, Stage, StagedTask, Ticks, Timing }
import rerun/board { Board }
import ./rig { Recorder, add_one, double, four_ticks, start_staged }

with Board = Recorder { inputs: [20] }

fn subtract_three(input: [u8], edit output: [u8]) { output[0] = input[0] -% 3 }

// Its right output is 39.
fn chain(period: Span = 30, deadline: Span = 30) -> StagedTask {
  stages = [
    Stage { cost: 2, output_size: 1, compute: add_one },
    Stage { cost: 3, output_size: 1, compute: double },
    Stage { cost: 1, output_size: 1, compute: subtract_three },
  ]

  StagedTask { period, deadline, input_size: 1, stages }
}

// Its right output is 21.
fn ordinary(deadline: Span, offset: Ticks = 0) -> StagedTask {
  StagedTask { period: 60, deadline, offset, input_size: 1, stages: [chain().stages[0]] }
}

const chore = Timing { period: 30, deadline: 30, cost: 18 }

test "each stage begins with its slot, and optional work has the time between" {
  var kernel = start_staged([chain()], optional: [chore]), busy = List<Int>()
  for tick in 0..30 {
    kernel.run_until(tick + 1)
    if kernel.report.critical_ticks > busy.size { busy.push(tick) }
  }

  expect busy == [0, 1, 2, 3, 10, 11, 12, 13, 14, 15, 20, 21]
  expect Board.read_input.calls.size == 1 and Board.outputs() == [(22, [39])]
  expect Board.optional_ends() == [(30, :finished)]
  expect kernel.report.critical_ticks == 12 and kernel.report.optional_ticks == 18
}

test "a fault in every stage is corrected in each" {
  faults: List<(Ticks, Damage)> = [(0, :flip(0)), (10, :flip(0)), (20, :hang)]
  var kernel = start_staged([chain()], faults: faults, optional: [chore])
  kernel.run_until(31)
  expect Board.outputs() == [(23, [39])] and Board.optional_ends() == [(30, :dropped)]

  report = kernel.report
  expect report.published == 1 and report.corrections == 3 and report.faults_too_close == 0
  expect report.third_run_ticks == 6 and report.displaced_ticks == 6
}

test "a stage with no match withholds its job at once, and the next job starts afresh" {
  var kernel = start_staged([chain()], faults: [(10, :flip(0)), (13, :flip(1))])
  kernel.run_until(60)
  expect Board.withholdings() == [(19, :no_match)] and Board.withhold.calls[0].args.job.number == 1
  expect Board.outputs() == [(52, [39])] and Board.publish.calls[0].args.job.number == 2
  expect kernel.report.corrections == 0 and kernel.report.critical_ticks == 25
}

test "a stage that's over its cost is stopped at it, and counts once it has begun" {
  var task = chain()
  task.stages[1].run_time = four_ticks
  var kernel = start_staged([task])
  kernel.run_until(10)
  expect kernel.report.over_cost == 0

  kernel.run_until(30)
  report = kernel.report
  expect Board.withholdings() == [(16, :no_match)] and Board.outputs().is_empty()
  expect report.released == 1 and report.over_cost == 1 and report.critical_ticks == 10
}

test "a staged task outranks an ordinary one by its slot" {
  var kernel = start_staged([ordinary(30), chain(60, 60)], 20)
  kernel.run_until(60)
  expect Board.outputs() == [(8, [21]), (42, [39])]
}

test "a stage may be agreed exactly as its slot ends" {
  var kernel = start_staged([ordinary(6, offset: 13), chain(60, 39)], 13, [(19, :flip(0))])
  kernel.run_until(25)
  expect kernel.report.corrections == 0

  kernel.run_until(26)
  expect kernel.report.corrections == 1

  kernel.run_until(60)
  expect Board.outputs() == [(17, [21]), (28, [39])] and Board.withholdings().is_empty()
}

test "a stage that's undecided as its slot ends makes its job late" {
  var kernel =
    start_staged([ordinary(6, offset: 13), chain(60, 39)], 13, [(13, :flip(0)), (19, :flip(0))])
  kernel.run_until(26)
  expect Board.outputs() == [(19, [21])] and Board.withholdings().is_empty()

  kernel.run_until(27)
  expect Board.withholdings() == [(26, :late)]

  kernel.run_until(60)
  expect Board.outputs().size == 1 and kernel.report.critical_ticks == 17
}

test "the last slot ends before the deadline if rounding left ticks over" {
  // The chain's slots end at 13, 26 and 39. The other task's third run delays its last stage.
  var task = chain(60, each(39, 40, 41))
  task.stages.swap(1, 2)
  var kernel = start_staged([ordinary(6, offset: 26), task], 13, [(26, :hang), (32, :hang)])
  kernel.run_until(60)
  expect Board.withholdings() == [(39, :late)]
}

test "a correction counts even if its job is later withheld" {
  var kernel = start_staged([chain()], faults: [(0, :hang), (10, :hang), (13, :hang)])
  kernel.run_until(30)
  expect Board.withholdings() == [(16, :no_match)] and kernel.report.corrections == 1
}

test "a fault between stages spoils nothing" {
  var kernel = start_staged([chain()], faults: [(each(4, 9, 16, 19), each(Damage.hang, :flip(0)))])
  kernel.run_until(30)
  expect Board.outputs() == [(22, [39])] and kernel.report.corrections == 0
}

test "a stage that never began makes up for no displaced time" {
  // The third run takes ticks 16 to 18, and then the last stage's 2 ticks are saved.
  greedy = Timing { ..chore, cost: 30 }
  var kernel = start_staged([chain()], faults: [(10, :flip(0)), (13, :flip(1))], optional: [greedy])
  kernel.run_until(30)
  expect kernel.report.displaced_ticks == 3 and kernel.report.optional_ticks == 17
}

// No vote could tell this from a good stage.
test "two faults that do the very same damage to a stage hand a wrong output on" {
  var kernel = start_staged([chain()], faults: [(0, :flip(0)), (2, :flip(0))])
  kernel.run_until(30)
  expect Board.outputs() == [(22, [37])] and kernel.report.faults_too_close == 1
}

fn one_tick_if_odd(input: [u8]) -> Span {
  if input[0] % 2 == 1 { 1 } else { 99 }
}

test "a stage's run time depends on its own input, and not on the job's" {
  var task = chain()
  task.stages[1].run_time = one_tick_if_odd
  var kernel = start_staged([task])
  kernel.run_until(30)
  expect Board.outputs() == [(22, [39])] and kernel.report.critical_ticks == 8
}

// This adds to its output, so it goes wrong unless that starts as zeros.
fn add_up(input: [u8], edit output: [u8]) {
  for edit byte in output {
    byte = byte +% u8.wrap(input.sum(each => Int(each)) + input.size)
  }
}

test "each stage has buffers of just its own sizes, in every job" {
  sizes: List<Size> = [each(0, 1, 300), each(0, 1, 300), each(0, 1, 300)]
  stages = sizes.map(output_size => Stage { cost: 1, output_size, compute: add_up })
  var kernel = start_staged([StagedTask { ..chain(), stages }])
  kernel.run_until(60)

  var right: List<u8> = [20]
  for size in sizes {
    right = List.filled(size, u8.wrap(right.sum(each => Int(each)) + right.size))
  }

  expect Board.outputs() == [(22, right), (52, right)]
}

test "stages run to the end of time" {
  most = 1 << 60
  var kernel =
    start_staged([chain(most, most), StagedTask { ..chain(most, most), offset: most - 1 }], most)
  kernel.run_until(most)
  expect Board.outputs() == [(most / 3 * 2 + 2, [39])] and kernel.report.released == 2
}

test "a paused task skips whole jobs" {
  var kernel = start_staged([chain()], 50)
  kernel.run_until(25)
  kernel.pause(0)
  kernel.run_until(45)
  kernel.resume(0)
  kernel.run_until(90)
  expect Board.outputs() == [(22, [39]), (82, [39])] and kernel.report.critical_ticks == 24
  expect Board.publish.calls.map(call => call.args.job.number) == [1, 3]
}

test "a job that was released before a pause goes through all of its stages" {
  var kernel = start_staged([chain()])
  kernel.run_until(each(1..22))
  kernel.pause(0)
  kernel.run_until(90)
  expect Board.outputs() == [(22, [39])] and Board.withholdings().is_empty()
  expect kernel.report.released == 1 and kernel.report.critical_ticks == 12
}

// It would run out of time if the kernel stopped at each of the ten billion slots.
test "stages that never begin take no real time, whatever keeps them from it" {
  period = 1_000_000
  var stages = List.filled(100_000, chain().stages[0])
  stages[each(0, 1)].run_time = four_ticks
  var kernel = start_staged([StagedTask { ..chain(period, period), stages }])
  kernel.run_until(each(0, 1, 100_000) * period)
  jobs = kernel.report.released
  kernel.pause(0)
  kernel.run_until(100_000 * period)
  expect kernel.report.released == jobs and kernel.report.withheld_no_match == jobs
}
