// A stage that's over its cost takes no real time. If it did, these tests wouldn't end in theirs.
import rerun { CriticalTask, Report, Span, Stage, StagedTask, Timing }
import rerun/board { Board, Job }
import ./rig { Recorder, add_one, start, start_staged }

fn try_every_order(input: [u8], edit output: [u8]) { output[0] = u8.wrap(count_orders(input[0])) }

fn count_orders(stops: Int) -> Int {
  var orders = Int(stops == 0)
  for _ in 0..stops { orders += count_orders(stops - 1) }
  orders
}

fn factorial_ticks(input: [u8]) -> Span {
  var ticks = 1
  for factor in 1..=Int(input[0]) { ticks *= factor }
  ticks
}

test "a planner with too many stops holds up no other job"
    with Board = Recorder { inputs: [5, 13, 5] } {
  planner = CriticalTask {
    timing: Timing { period: 1000, deadline: 1000, cost: 120 },
    input_size: 1,
    output_size: 1,
    compute: try_every_order,
    run_time: factorial_ticks,
  }

  timing = Timing { period: 1000, deadline: 100, cost: 10 }
  steering = CriticalTask { timing, input_size: 1, output_size: 1, compute: add_one }
  var kernel = start([planner, steering], 1000)
  kernel.run_until(3000)
  expect Board.publish.calls.map(call => (call.args.job.task, call.args.now, call.args.output[0]))
    == [(1, 20, 6), (0, 260, 120), (1, 1020, 14), (1, 2020, 6), (0, 2260, 120)]
  expect Board.withhold.calls.map(call => (call.args.job, call.args.now, call.args.reason))
    == [(Job { task: 0, number: 2, released: 1000 }, 1260, :no_match)]
  expect kernel.report == Report {
    released: 6,
    published: 5,
    withheld_no_match: 1,
    over_cost: 1,
    critical_ticks: 780,
    idle_ticks: 2220,
  }
}

fn never_end(input: [u8], edit output: [u8]) {
  while input[0] == 22 { output[0] = output[0] +% 1 }
}

fn give_up(_input: [u8], edit _output: [u8]) { panic("there's no route") }

fn a_million_ticks(_input: [u8]) -> Span { 1_000_000 }

test "a stage that would never end, or would panic, is only withheld"
    with Board = Recorder { inputs: [21] } {
  var second = Stage { cost: 3, output_size: 2, compute: never_end, run_time: a_million_ticks }
  if each(false, true) { second.compute = give_up }
  stages = [Stage { cost: 3, output_size: 1, compute: add_one }, second]
  route = StagedTask { period: 40, deadline: 40, input_size: 1, stages }
  var kernel = start_staged([route], 10, [(21, :flip(0))])
  kernel.run_until(40)
  expect Board.publish never called
  expect Board.withhold.calls.map(call => (call.args.job.number, call.args.now, call.args.reason))
    == [(1, 26, :no_match)]
  expect kernel.report == Report {
    released: 1,
    withheld_no_match: 1,
    over_cost: 1,
    faults: 1,
    critical_ticks: 12,
    idle_ticks: 28,
  }
}
