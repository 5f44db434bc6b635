// What the package promises, judged by what reaches the board.
import random { Rng }
import rerun { Fault, Span, Timing }
import ./model { Outcome, Scenario, Step, Work, predict }
import ./rig { Event }
import ./scenarios {
  as_declared, draw_damage, draw_timing, observe, plan_of, staged_plan_of, stormy, with_pauses,
}

fn expect_every_job_right_and_on_time(scenario: Scenario) {
  plan = staged_plan_of(scenario.critical, scenario.fault_spacing)
  var published = List.filled(scenario.critical.size, 0)
  for event in observe(scenario).events {
    expect event is not :withheld(_, _, _)
    :published(job, now, output) = event else continue
    published[job.task] += 1
    expect job.number == published[job.task] and output == scenario.critical[job.task].output(job)
    expect now - job.released <= plan.response_times[job.task]
  }

  for task, work in scenario.critical {
    Work { period, deadline, offset, .. } = work
    expect plan.response_times[task] <= deadline
    expect offset + published[task] * period + deadline > scenario.end
  }
}

test "admitted jobs publish the right output on time, while all is as declared" (seed: u64) {
  var rng = random.new(seed)
  most_stages = each(1, 4)
  for _ in 0..10 {
    expect_every_job_right_and_on_time(as_declared(edit rng, most_stages))
  }
}

fn full_step(cost: Span) -> Step { Step { cost, run_times: [cost] } }

// An ordinary task whose runs take all of their cost.
fn full_cost(timing: Timing) -> Work {
  Timing { period, deadline, cost, offset } = timing
  Work { period, deadline, offset, steps: [full_step(cost)] }
}

test "every small pair of tasks survives the closest faults that it's admitted for" {
  urgent = Timing { period: each(3..=8), deadline: 3, cost: 1, offset: each(0..3) }
  period = each(9..=16)
  tasks = [full_cost(urgent), full_cost(Timing { period, deadline: period, cost: each(1..=3) })]
  loose = plan_of(tasks, 1000) catch _ { return }
  fault_spacing = loose.response_times[1]
  expect plan_of(tasks, fault_spacing - 1) fails :may_meet_two_faults(1)

  for first in 0..fault_spacing {
    faults = List.filled_by(30, i => Fault { at: first + i * fault_spacing, damage: :flip(0) })
    expect_every_job_right_and_on_time(Scenario {
      critical: tasks,
      fault_spacing,
      faults,
      end: 130,
    })
  }
}

test "every small staged task survives the closest faults that it's admitted for" {
  other = Timing { period: each(5, 7, 40), deadline: 5, cost: 1, offset: each(0..3) }
  deadline = each(24..=29)
  steps = [full_step(1), full_step(each(1, 2))]
  staged = Work { period: deadline + each(0, 4), deadline, steps }
  tasks = [full_cost(other), staged]
  fault_spacing = staged_plan_of(tasks, 1000).response_times[1] - staged.slot()
  expect staged_plan_of(tasks, fault_spacing - 1) fails :may_meet_two_faults(1)

  for first in 0..fault_spacing {
    faults = List.filled_by(30, i => Fault { at: first + i * fault_spacing, damage: :flip(0) })
    expect_every_job_right_and_on_time(Scenario {
      critical: tasks,
      fault_spacing,
      faults,
      end: 130,
    })
  }
}

// Returns the longest that each task's first job takes in the model, with one fault at the worst
// time. A job that misses its deadline counts as taking a tick more than that.
fn slowest_responses(critical: [Work]) -> List<Int> {
  var slowest = List.filled(critical.size, 0)
  for at in 0..60 {
    faults = [Fault { at, damage: :hang }]
    for event in predict(Scenario { critical, fault_spacing: 1000, faults, end: 61 }).events {
      match event {
        :published(job, now, _) if job.number == 1 =>
          slowest[job.task] = max(slowest[job.task], now)
        :withheld(job, now, _) if job.number == 1 => slowest[job.task] = now + 1
        else => {}
      }
    }
  }

  slowest
}

test "admission is exact: one fault reaches each response time, or the refused deadline" (
  seed: u64,
) {
  var rng = random.new(seed), critical = List<Work>()
  for _ in 0..rng.between(1, 4) {
    critical.push(full_cost(Timing { ..draw_timing(edit rng), offset: 0 }))
  }

  slowest = slowest_responses(critical)
  plan = plan_of(critical, 1000) catch :may_miss_deadline(task) {
    expect slowest[task] > critical[task].deadline
    return
  }

  expect plan.response_times.map(time => Int(time)) == slowest
}

fn critical_events(outcome: Outcome) -> List<Event> {
  outcome.events.filter(event => event is not :optional(_, _, _))
}

test "optional work changes nothing for critical jobs, and fills all other time" (seed: u64) {
  var rng = random.new(seed)
  scenario = stormy(edit rng, each(1, 4))
  alone = observe(Scenario { ..scenario, optional: [] })
  expect critical_events(observe(scenario)) == alone.events

  greedy = Timing { period: 7, deadline: 7, cost: 8 }
  crowded = observe(Scenario { ..scenario, optional: scenario.optional + [greedy] })
  expect critical_events(crowded) == alone.events
  expect crowded.report.optional_ticks == alone.report.idle_ticks
}

test "all the optional time that faults cost is reported as displaced" (seed: u64) {
  var rng = random.new(seed), scenario = as_declared(edit rng, each(1, 4))
  is_always_waiting = each(false, true)
  if is_always_waiting {
    scenario.optional.push(Timing { period: 7, deadline: 7, cost: 8 })
  }

  calm = observe(Scenario { ..scenario, faults: [] }).report
  faulty = observe(scenario).report
  lost = calm.optional_ticks - faulty.optional_ticks
  expect calm.displaced_ticks == 0 and lost <= faulty.displaced_ticks
  if is_always_waiting { expect lost == faulty.displaced_ticks }
}

test "in any storm, each job ends exactly once, by its deadline" (seed: u64) {
  var rng = random.new(seed)
  scenario = stormy(edit rng, each(1, 4))
  var ended = List.filled(scenario.critical.size, 0)
  outcome = observe(scenario)
  for event in outcome.events {
    (:published(job, now, _) | :withheld(job, now, _)) = event else continue
    ended[job.task] += 1
    expect job.number == ended[job.task]
    expect now <= job.released + scenario.critical[job.task].deadline
  }

  for task, work in scenario.critical {
    Work { period, deadline, offset, .. } = work
    expect offset + ended[task] * period + deadline >= scenario.end
  }

  expect outcome.report.withheld() == outcome.events.count(event => event is :withheld(_, _, _))
}

// Returns the first time, of `from` or later, at which every critical job so far has ended.
fn first_lull(outcome: Outcome, from: Int, end: Int) -> Int? {
  ends = outcome.events.filter_map(event => match event {
    :published(_, now, _) | :withheld(_, now, _) => some(now)
    else => none
  })

  for now in from..end {
    released = outcome.reads.count(((job, _)) => job.released < now)
    if ends.count(at => at <= now) == released { return now }
  }

  none
}

const storm_end = 80

fn with_early_storm(edit rng: Rng, most_stages: Size) -> Scenario {
  var scenario = as_declared(edit rng, most_stages)
  for _ in 0..rng.below(80) {
    scenario.faults.push(Fault { at: rng.below(storm_end), damage: draw_damage(edit rng) })
  }

  scenario
}

fn expect_recovery_from(lull: Int?, scenario: Scenario) {
  from = lull else panic("the kernel never catches up")
  plan = staged_plan_of(scenario.critical, scenario.fault_spacing)
  for event in observe(scenario).events {
    if event is :withheld(job, _, _) { expect job.released < from }
    if event is :published(job, now, output) and job.released >= from {
      expect output == scenario.critical[job.task].output(job)
      expect now - job.released <= plan.response_times[job.task]
    }
  }
}

test "after a storm, the promise holds again from the first moment with no job open" (seed: u64) {
  var rng = random.new(seed)
  scenario = with_early_storm(edit rng, 1)
  expect_recovery_from(first_lull(observe(scenario), storm_end, scenario.end), scenario)
}

// Some job may always be waiting between its stages, so there may be no moment with none open.
test "with stages, it holds again from the first moment with no stage undecided" (seed: u64) {
  var rng = random.new(seed)
  scenario = with_early_storm(edit rng, 4)
  expect_recovery_from(predict(scenario).lulls.first_where(at => at >= storm_end), scenario)
}

test "whenever tasks are paused, every job that's read is published right and on time" (seed: u64) {
  var rng = random.new(seed)
  steady = as_declared(edit rng, each(1, 4))
  scenario = with_pauses(edit rng, steady)
  plan = staged_plan_of(scenario.critical, scenario.fault_spacing)
  outcome = observe(scenario)
  expect outcome.report.withheld() == 0
  for (job, _) in outcome.reads {
    due = job.released + plan.response_times[job.task]
    if due > scenario.end { continue }
    right = scenario.critical[job.task].output(job)
    expect outcome.events.count(
      event => event is :published(same, now, output)
        and same == job
        and now <= due
        and output == right
    ) == 1
  }
}

test "in any storm, pauses take away just the jobs that were due during them" (seed: u64) {
  var rng = random.new(seed)
  steady = stormy(edit rng, each(1, 4))
  scenario = with_pauses(edit rng, steady)
  outcome = observe(scenario)
  expect outcome.reads
    == observe(steady).reads.filter(((job, _)) => not scenario.is_paused(job.task, job.released))

  // The board hears once of the end of each job that's left, and never of any other.
  var open = outcome.reads.map(((job, _)) => job)
  for event in outcome.events {
    (:published(job, _, _) | :withheld(job, _, _)) = event else continue
    _ = open.remove(open.find(job) else panic("{job} isn't open"))
  }

  expect open.all(job => job.released + scenario.critical[job.task].deadline >= scenario.end)
}
