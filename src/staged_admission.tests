import sim
import tasks
import ./stages { Stage }

fn do_nothing(_input: [u8], edit _output: [u8]) {}

fn task(period: Span, deadline: Span, costs: [Span]) -> StagedTask {
  stages = costs.map(cost => Stage { cost, output_size: 0, compute: do_nothing })
  StagedTask { period, deadline, input_size: 0, stages }
}

fn chain(period: Span, deadline: Span) -> StagedTask { task(period, deadline, [2, 3, 1]) }

test "a job that outlasts the fault spacing is admitted once it's cut into stages" {
  short = [task(1000, 1000, [150]), task(20_000, 20_000, [1500])]
  whole = task(1_000_000, 1_000_000, [40_000])
  expect StagedPlan.admit(short + [whole], 100_000) fails :may_meet_two_faults(2)

  staged = StagedTask { ..whole, stages: List.filled(20, Stage { ..whole.stages[0], cost: 2000 }) }
  expect StagedPlan.admit(short + [staged], 100_000).response_times == [450, 6600, 962_900]
}

test "a response time is the costliest stage's window, after a rounded slot for each other stage" {
  period = each(30, 32)
  expect chain(period, period).slot() == 10
  expect StagedPlan.admit([chain(period, period)], 10).response_times == [29]
}

test "a shorter slot goes first, whatever the deadlines are" {
  plan = StagedPlan.admit([task(60, 30, [2]), chain(60, 60)], 20)
  expect plan.ranking == [1, 0] and plan.response_times == [13, 49]
}

test "of two equal slots, the earlier in the list goes first" {
  expect StagedPlan.admit([task(60, 20, [2]), chain(62, 62)], 20).ranking == [0, 1]
  expect StagedPlan.admit([chain(62, 62), task(60, 20, [2])], 20).ranking == [0, 1]
}

test "a stage's window may fill its slot" {
  expect StagedPlan.admit([task(60, 6, [2]), chain(60, 39)], 13).response_times == [6, 39]
}

test "several stages count once every slot, and a single stage once every period" {
  long = task(900, 900, [6])
  expect StagedPlan.admit([task(900, 20, [1, 1]), long], 100).response_times == [13, 24]
  expect StagedPlan.admit([task(900, 10, [1]), long], 100).response_times == [3, 20]
}

test "a task with no room is refused for the shorter of its slot and the spacing" {
  expect StagedPlan.admit([chain(30, 26)], each(8, 10)) fails :may_miss_deadline(0)
  expect StagedPlan.admit([chain(30, 26)], 7) fails :may_meet_two_faults(0)
  expect StagedPlan.admit([chain(30, 30)], 8) fails :may_meet_two_faults(0)
}

test "a slot of zero has no room, and is named ahead of any other task that has none" {
  expect StagedPlan.admit([chain(30, 2)], 10) fails :may_miss_deadline(0)
  expect StagedPlan.admit(
    [task(9, 2, [5]), chain(30, 2), chain(30, 1)],
    1,
  ) fails :may_miss_deadline(1)
}

test "no staged tasks at all are admitted" { expect StagedPlan.admit([], 1).ranking.is_empty() }

test "the largest slots don't overflow" {
  most = 1 << 60
  expect StagedPlan.admit([task(most, most, [1, most])], most) fails :may_miss_deadline(0)
  expect StagedPlan.admit([task(most, most, [most / 6, 1])], most).response_times
    == [most / 2 + most / 6 * 3]
}

test "a task with no stages is the caller's mistake" {
  sim.allow_panics(1)
  expect tasks.isolated(() => task(10, 10, []).period) fails tasks.StopReport { .. }
}
