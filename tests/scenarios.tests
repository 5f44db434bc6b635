// Draws scenarios from a seed, and runs them on the real kernel.
import random { Rng }
import rerun {
  CriticalTask, Damage, Fault, Kernel, Plan, Report, Span, Stage, StagedPlan, StagedTask, Ticks,
  Timing,
}
import rerun/board { Board, Job }
import ./model { Outcome, Scenario, Step, Switch, Work }
import ./rig { Event, Recorder, stage_of }

fn staged_task_of(work: Work) -> StagedTask {
  Work { period, deadline, offset, input_size, steps } = work
  stages = List.filled_by(steps.size, position => {
    Step { cost, output_size, run_times } = steps[position]
    stage_of(position, cost, output_size, run_times)
  })

  StagedTask { period, deadline, offset, input_size, stages }
}

fn ordinary_task_of(work: Work) -> CriticalTask {
  require work.steps.size == 1

  StagedTask { period, deadline, offset, input_size, stages } = staged_task_of(work)
  Stage { cost, output_size, compute, run_time } = stages[0]
  timing = Timing { period, deadline, cost, offset }
  CriticalTask { timing, input_size, output_size, compute, run_time }
}

pub fn plan_of(critical: [Work], fault_spacing: Span) -> Plan {
  Plan.admit(critical.map(ordinary_task_of), fault_spacing)
}

pub fn staged_plan_of(critical: [Work], fault_spacing: Span) -> StagedPlan {
  StagedPlan.admit(critical.map(staged_task_of), fault_spacing)
}

// Tasks that are all ordinary go the way that a program without stages would send them.
fn kernel_for(scenario: Scenario) -> Kernel {
  if scenario.critical.all(work => work.steps.size == 1) {
    Kernel.new(plan_of(scenario.critical, scenario.fault_spacing), scenario.optional)
  } else {
    Kernel.staged(staged_plan_of(scenario.critical, scenario.fault_spacing), scenario.optional)
  }
}

fn run_in_strides(edit kernel: Kernel, end: Ticks, stride: Span) {
  while kernel.now < end { kernel.run_until(min(kernel.now + stride, end)) }
}

// Runs the kernel `stride` ticks at a time.
pub fn observe(scenario: Scenario, stride: Span = 1000) -> Outcome {
  var kernel = kernel_for(scenario)
  var recorder = Recorder {}
  for fault in scenario.faults { kernel.inject(fault) }
  with Board = edit recorder {
    for switch in scenario.switches {
      run_in_strides(edit kernel, switch.at, stride)
      if switch.is_pause { kernel.pause(switch.task) } else { kernel.resume(switch.task) }
    }

    run_in_strides(edit kernel, scenario.end, stride)
  }

  Outcome { events: recorder.events(), reads: recorder.reads(), report: kernel.report }
}

pub fn draw_timing(edit rng: Rng) -> Timing {
  period = rng.between(3, 60)
  deadline = if rng.chance(0.5) { period } else { rng.between(1, period) }
  Timing { period, deadline, cost: rng.between(1, 5), offset: rng.below(2) * rng.below(period) }
}

fn draw_size(edit rng: Rng) -> Size {
  if rng.chance(0.9) { rng.below(5) } else { rng.below(40) }
}

// Few different bits, so that two faults often do the same damage.
pub fn draw_damage(edit rng: Rng) -> Damage {
  if rng.chance(0.3) { :hang } else { :flip(rng.below(4) * 7) }
}

fn draw_step(edit rng: Rng, cost: Span) -> Step {
  run_times = List.filled_by(rng.between(1, 3), _ => {
    if rng.chance(0.7) { cost } else { Span(rng.between(1, cost)) }
  })

  Step { cost, run_times, output_size: draw_size(edit rng) }
}

pub fn draw_work(edit rng: Rng, most_stages: Size) -> Work {
  Timing { period, deadline, cost, offset } = draw_timing(edit rng)
  first = draw_step(edit rng, cost)
  var work = Work { period, deadline, offset, input_size: draw_size(edit rng), steps: [first] }
  for _ in 1..most_stages {
    if rng.chance(0.5) { continue }
    later_cost = rng.between(1, cost + 1)
    work.steps.push(draw_step(edit rng, later_cost))
  }

  work
}

// Costs and fault spacing are as declared, with little to spare: it keeps every task that can be
// admitted, and most faults come as soon as they may.
pub fn as_declared(edit rng: Rng, most_stages: Size) -> Scenario {
  var scenario = Scenario { critical: [], fault_spacing: rng.between(3, 70), end: 300 }
  for _ in 0..12 {
    work = draw_work(edit rng, most_stages)
    _ = staged_plan_of(scenario.critical + [work], scenario.fault_spacing) catch _ { continue }
    scenario.critical.push(work)
  }

  for _ in 0..rng.below(4) { scenario.optional.push(draw_timing(edit rng)) }

  var at = rng.below(scenario.fault_spacing)
  while at < scenario.end {
    scenario.faults.push(Fault { at, damage: draw_damage(edit rng) })
    at += scenario.fault_spacing + if rng.chance(0.7) { 0 } else { rng.below(9) }
  }

  scenario
}

fn overrun_some(edit rng: Rng, edit step: Step) {
  for edit run_time in step.run_times {
    if rng.chance(0.1) { run_time = step.cost + rng.between(1, 3) }
  }
}

// Faults come at any time, and some jobs are over their cost.
pub fn stormy(edit rng: Rng, most_stages: Size) -> Scenario {
  var scenario = as_declared(edit rng, most_stages)
  for edit work in scenario.critical {
    for edit step in work.steps { overrun_some(edit rng, edit step) }
  }

  for _ in 0..rng.below(120) {
    scenario.faults.push(Fault { at: rng.below(scenario.end + 9), damage: draw_damage(edit rng) })
  }

  scenario
}

// Pauses and resumes come at any time, often in the middle of a job or several in one tick.
pub fn with_pauses(edit rng: Rng, scenario: Scenario) -> Scenario {
  if scenario.critical.is_empty() { return scenario }

  var switches = List<Switch>(), at = rng.below(2) * rng.below(20)
  while at <= scenario.end {
    switches.push(Switch { at, task: rng.below(scenario.critical.size), is_pause: rng.chance(0.5) })
    if rng.chance(0.7) { at += rng.between(1, 20) }
  }

  Scenario { ..scenario, switches }
}

fn expect_as_modeled(edit rng: Rng, scenario: Scenario) {
  expected = model.predict(scenario)
  for stride in [1000, rng.between(1, 20)] {
    seen = observe(scenario, stride)
    expect seen.events == expected.events
    expect seen.reads == expected.reads
    expect seen.report == expected.report
  }
}

test "the kernel does just what the model does, however its time is cut up" (seed: u64) {
  var rng = random.new(seed)
  most_stages = each(1, 4)
  for scenario in [as_declared(edit rng, most_stages), stormy(edit rng, most_stages)] {
    expect_as_modeled(edit rng, scenario)
  }
}

test "it does so too while tasks are paused and resumed" (seed: u64) {
  var rng = random.new(seed)
  most_stages = each(1, 4)
  for scenario in [as_declared(edit rng, most_stages), stormy(edit rng, most_stages)] {
    paused = with_pauses(edit rng, scenario)
    expect_as_modeled(edit rng, paused)
  }
}

test "admission does just what the model does" (seed: u64) {
  var rng = random.new(seed), critical = List<Work>()
  fault_spacing = rng.between(3, 70)
  for _ in 0..12 {
    tasks = critical + [draw_work(edit rng, 4)]
    expected = model.admit(tasks, fault_spacing) catch refusal {
      expect staged_plan_of(tasks, fault_spacing) fails reason and reason == refusal
      continue
    }

    expect staged_plan_of(tasks, fault_spacing).response_times.map(time => Int(time)) == expected
    critical = tasks
  }
}

fn stretch_timing(timing: Timing, factor: Span) -> Timing {
  Timing {
    period: timing.period * factor,
    deadline: timing.deadline * factor,
    cost: timing.cost * factor,
    offset: timing.offset * factor,
  }
}

fn stretch_work(work: Work, factor: Span) -> Work {
  Work {
    ..work,
    period: work.period * factor,
    // Only whole slots are stretched, since the ticks that were left over would lengthen each slot.
    deadline: work.slot() * work.steps.size * factor,
    offset: work.offset * factor,
    steps: work.steps.map(step => Step {
      ..step,
      cost: step.cost * factor,
      run_times: step.run_times.map(time => Span(time * factor)),
    }),
  }
}

fn stretch_event(event: Event, factor: Span) -> Event {
  match event {
    :published(job, now, output) => :published(stretch_job(job, factor), now * factor, output)
    :withheld(job, now, reason) => :withheld(stretch_job(job, factor), now * factor, reason)
    :optional(job, now, end) => :optional(stretch_job(job, factor), now * factor, end)
  }
}

fn stretch_job(job: Job, factor: Span) -> Job { Job { ..job, released: job.released * factor } }

// The model can only follow a few hundred ticks. This carries its verdict to times of any size.
test "the same flight, counted in shorter ticks, goes the same way" (seed: u64) {
  var rng = random.new(seed)
  var scenario = stormy(edit rng, each(1, 4))
  if each(false, true) { scenario = with_pauses(edit rng, scenario) }
  factor = each(1000, (1 << 51) - 1)
  phase = rng.below(factor)
  stretched = Scenario {
    critical: scenario.critical.map(work => stretch_work(work, factor)),
    optional: scenario.optional.map(timing => stretch_timing(timing, factor)),
    fault_spacing: scenario.fault_spacing * factor,
    faults: scenario.faults.map(fault => Fault { ..fault, at: fault.at * factor + phase }),
    switches: scenario.switches.map(switch => Switch { ..switch, at: switch.at * factor }),
    end: scenario.end * factor,
  }

  Outcome { events, report, .. } = observe(scenario)
  seen = observe(stretched, stretched.end)
  expect seen.events == events.map(event => stretch_event(event, factor))
  expect seen.report == Report {
    ..report,
    critical_ticks: report.critical_ticks * factor,
    third_run_ticks: report.third_run_ticks * factor,
    optional_ticks: report.optional_ticks * factor,
    idle_ticks: report.idle_ticks * factor,
    displaced_ticks: report.displaced_ticks * factor,
  }
}

test "the storms reach every kind of ending" {
  var rng = random.new(1), reports = List<Report>()
  most_stages = each(1, 4)
  for _ in 0..50 { reports.push(observe(stormy(edit rng, most_stages)).report) }
  expect reports.any(report => report.corrections > 0 and report.displaced_ticks > 0)
  expect reports.any(report => report.withheld_late > 0 and report.withheld_no_match > 0)
  expect reports.any(report => report.optional_finished > 0 and report.optional_dropped > 0)
  expect reports.any(report => report.over_cost > 0)
}

test "the storms reach every kind of ending in a task of several stages" {
  var rng = random.new(1), endings = Set<Text>()
  for _ in 0..200 {
    scenario = stormy(edit rng, 4)
    for event in observe(scenario).events {
      match event {
        :published(job, _, _) if scenario.critical[job.task].steps.size > 1 =>
          endings.add("published")
        :withheld(job, _, reason) if scenario.critical[job.task].steps.size > 1 =>
          endings.add(reason.name)
        else => {}
      }
    }
  }

  expect endings == Set.of(["published", "no_match", "late"])
}

test "the pauses reach every kind of ending of a job that's open at the time" {
  var rng = random.new(1), endings = Set<Text>()
  most_stages = each(1, 4)
  for _ in 0..100 {
    storm = stormy(edit rng, most_stages)
    scenario = with_pauses(edit rng, storm)
    for event in observe(scenario).events {
      match event {
        :published(job, now, _) if scenario.is_paused(job.task, now - 1) => endings.add("published")
        :withheld(job, now, reason) if scenario.is_paused(job.task, now - 1) =>
          endings.add(reason.name)
        else => {}
      }
    }
  }

  expect endings == Set.of(["published", "no_match", "late"])
}
