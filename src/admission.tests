fn do_nothing(_input: [u8], edit _output: [u8]) {}

fn task(period: Span, deadline: Span, cost: Span) -> CriticalTask {
  timing = Timing { period, deadline, cost }
  CriticalTask { timing, input_size: 0, output_size: 0, compute: do_nothing }
}

test "a lone task needs room for three runs" {
  expect Plan.admit([task(10, 9, 3)], 100).response_times == [9]
  expect Plan.admit([task(10, 8, 3)], 100) fails :may_miss_deadline(0)
}

test "tasks share one reserve, which is the longest run at their priority or above" {
  // The second task waits for 4 + 4 ticks of the first, and has 3 runs of 3 ticks.
  // The third adds 2 ticks of its own, and still has to allow for the second's third run.
  plan = Plan.admit([task(10, 10, 2), task(40, 40, 3), task(80, 80, 1)], 100)
  expect plan.response_times == [6, 17, 19]
}

test "a shorter deadline goes first, and a tie goes to the earlier task" {
  plan = Plan.admit([task(50, 50, 1), task(90, 20, 1), task(50, 50, 1)], 100)
  expect plan.ranking == [1, 0, 2] and plan.response_times == [5, 3, 7]
}

test "a refusal names the task by its place in the list" {
  expect Plan.admit([task(16, 16, 3), task(10, 10, 2)], 100) fails :may_miss_deadline(0)
}

test "a job that two faults could reach is refused, however far off its deadline is" {
  expect Plan.admit([task(1000, 1000, 3)], 9).response_times == [9]
  expect Plan.admit([task(1000, 1000, 3)], 8) fails :may_meet_two_faults(0)
}

test "a task that fits neither limit is refused for the shorter, or in a tie for its deadline" {
  expect Plan.admit([task(10, 7, 3)], each(7, 8)) fails :may_miss_deadline(0)
  expect Plan.admit([task(10, 7, 3)], 6) fails :may_meet_two_faults(0)
}

test "a job that outlasts the fault spacing is refused at once, however full the processor is" {
  // These leave one tick in every 3^16, so the long job would need some 10^17 ticks.
  ladder = List.filled_by(16, step => task(3.pow(step + 1), 3.pow(step + 1), 1))
  long = task(1 << 60, 1 << 60, 1 << 30)
  expect Plan.admit(ladder + [long], 3.pow(16)) fails :may_meet_two_faults(16)
}

test "no tasks at all are admitted" { expect Plan.admit([], 1).ranking.is_empty() }

test "the largest times don't overflow" {
  most = 1 << 60
  expect Plan.admit([task(most, most, most)], most) fails :may_miss_deadline(0)
  expect Plan.admit([task(3, 3, 1), task(most, most, most)], most) fails :may_miss_deadline(1)
  expect Plan.admit([task(most, most, most / 3)], most).response_times == [most / 3 * 3]
}

fn refusal_text(tasks: [CriticalTask], fault_spacing: Span) -> Text {
  _ = Plan.admit(tasks, fault_spacing) catch refusal { return "{refusal}" }
  "admitted"
}

test "a refusal's text gives the reason, and names the task by its place and not its rank" {
  tasks = [task(10, 10, 2), task(90, 90, 1), task(16, 16, 3)]
  expect refusal_text(tasks, 100) == "task 2 may miss its deadline if a third run is needed"
  expect refusal_text(tasks[1..], 10)
    == "a job of task 0 may take longer than the fault spacing, so two faults could reach it"
  expect refusal_text([task(90, 90, 1), task(8, 8, 3)], 100).starts_with("task 1 may miss")
  expect refusal_text([task(90, 90, 1), task(9, 9, 3)], 8).starts_with("a job of task 1 may")
}

test "offsets earn no room, even if they keep two tasks apart" {
  first = task(10, 3, 1)
  second = CriticalTask { ..first, timing: Timing { ..first.timing, offset: 5 } }
  expect Plan.admit([first, second], 100) fails :may_miss_deadline(1)
}
