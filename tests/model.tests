// The rules, followed one tick at a time with plain lists. It calls none of the kernel's code, and
// runs any tasks, whether or not they would be admitted.
import rerun { Fault, Refusal, Report, Span, Ticks, Timing }
import rerun/board { Job }
import ./rig { Event, choose_run_time, input_of, stage_output }

// A stage, whose input chooses one of the `run_times`.
pub data Step { cost: Span, run_times: List<Span>, output_size: Size = 2 }

// A critical task. An ordinary one has just one step.
pub data Work {
  period: Span,
  deadline: Span,
  offset: Ticks = 0,
  input_size: Size = 2,
  steps: List<Step>,
}

pub fn Work.slot(self) -> Int { @deadline / @steps.size }

pub fn Work.output(self, job: Job) -> List<u8> {
  var bytes = input_of(job, @input_size)
  for position, step in @steps { bytes = stage_output(position, bytes, step.output_size) }
  bytes
}

// A call that pauses or resumes a task, once the kernel has run until `at`.
pub data Switch { at: Ticks, task: Size, is_pause: Bool }

pub data Scenario {
  critical: List<Work>,
  optional: List<Timing> = [],
  fault_spacing: Span,
  faults: List<Fault> = [],
  // In the order of the calls.
  switches: List<Switch> = [],
  end: Ticks,
}

pub fn Scenario.is_paused(self, task: Size, now: Int) -> Bool {
  @switches.last_where(switch => switch.task == task and switch.at <= now)?.is_pause else false
}

pub data Outcome {
  events: List<Event> = [],
  reads: List<(Job, Size)> = [],
  report: Report = Report {},
  // The times by which every stage that has begun is decided. Only the model can tell these.
  lulls: List<Int> = [],
}

// `began` is when the stage began, or is to begin. `results` has an entry for each of its runs that
// has ended, which is none if the run was stopped.
type OpenJob {
  job: Job,
  stage: Size = 0,
  began: Int = 0,
  input: List<u8> = [],
  used: Int = 0,
  flipped: List<Int> = [],
  is_hung: Bool = false,
  results: List<List<u8>?> = [],
}

pub fn predict(scenario: Scenario) -> Outcome {
  var outcome = Outcome {}
  var critical = List<OpenJob?>.filled(scenario.critical.size, none)
  var optional = List<OpenJob?>.filled(scenario.optional.size, none)
  by_urgency = List
    .filled_by(critical.size, task => Size(task))
    .sorted_by(task => (scenario.critical[task].slot(), task))

  // The ticks that the stages which really began would take, had no fault hit their runs.
  var busy_without_faults = Set<Int>()
  var over_cost = Set<(Int, Int)>()

  for now in 0..scenario.end {
    if not critical.any(job => job is some(open) and open.began < now) { outcome.lulls.push(now) }

    for task in by_urgency {
      work = scenario.critical[task]
      if critical[task] is some(open) and now == open.began + work.slot() {
        outcome.events.push(:withheld(open.job, now, :late))
        outcome.report.withheld_late += 1
        critical[task] = none
      }

      if released_at(task, work.period, work.offset, now) is some(job)
          and not scenario.is_paused(task, now) {
        critical[task] = OpenJob { job, began: now, input: input_of(job, work.input_size) }
        outcome.reads.push((job, work.input_size))
        outcome.report.released += 1
      }

      if critical[task] is some(open) and now == open.began {
        step = work.steps[open.stage]
        run_time = choose_run_time(open.input, step.run_times)
        if run_time > step.cost { over_cost.add((task, open.job.number)) }
        book_ticks(edit busy_without_faults, now, 2 * min(run_time, step.cost))
      }
    }

    for task, timing in scenario.optional {
      if optional[task] is some(open) and now == open.job.released + timing.deadline {
        outcome.events.push(:optional(open.job, now, :dropped))
        outcome.report.optional_dropped += 1
        optional[task] = none
      }

      if released_at(task, timing.period, timing.offset, now) is some(job) {
        optional[task] = OpenJob { job }
      }
    }

    waiting = optional.find_where(open => open is not none)
    if by_urgency.first_where(task => critical[task] is some(open) and open.began <= now)
        is some(task) {
      if waiting is not none and not busy_without_faults.has(now) {
        outcome.report.displaced_ticks += 1
      }

      edit open = critical[task] else panic("it's open")
      has_ended = tick(edit open, scenario.critical[task], scenario.faults, now, edit outcome)
      if has_ended { critical[task] = none }
    } else if waiting is some(task) {
      edit open = optional[task] else panic("it's open")
      open.used += 1
      outcome.report.optional_ticks += 1
      if open.used == scenario.optional[task].cost {
        outcome.events.push(:optional(open.job, now + 1, :finished))
        outcome.report.optional_finished += 1
        optional[task] = none
      }
    } else {
      outcome.report.idle_ticks += 1
    }
  }

  outcome.report.over_cost = over_cost.size
  times = scenario.faults.map(fault => fault.at).filter(at => at < scenario.end).sorted()
  outcome.report.faults = times.size
  for i in 1..times.size {
    if times[i] - times[i - 1] < scenario.fault_spacing { outcome.report.faults_too_close += 1 }
  }

  outcome
}

// Marks the first `count` free ticks, of `from` or later, as busy.
fn book_ticks(edit busy: Set<Int>, from: Int, count: Int) {
  var at = from
  for _ in 0..count {
    while busy.has(at) { at += 1 }
    busy.add(at)
  }
}

fn released_at(task: Size, period: Span, offset: Ticks, now: Ticks) -> Job? {
  if now < offset or (now - offset) % period != 0 { return none }
  Job { task, number: (now - offset) / period + 1, released: now }
}

// Runs a critical job for one tick, and returns whether that ended it.
fn tick(edit open: OpenJob, work: Work, faults: [Fault], now: Int, edit outcome: Outcome) -> Bool {
  step = work.steps[open.stage]
  outcome.report.critical_ticks += 1
  if open.results.size == 2 { outcome.report.third_run_ticks += 1 }
  for fault in faults.filter(fault => fault.at == now) {
    match fault.damage {
      :flip(bit) => if step.output_size > 0 { open.flipped.push(bit % (8 * step.output_size)) }
      :hang => open.is_hung = true
    }
  }

  open.used += 1
  has_finished = open.used == choose_run_time(open.input, step.run_times) and not open.is_hung
  if not has_finished and open.used < step.cost { return false }

  var output = stage_output(open.stage, open.input, step.output_size)
  for bit in open.flipped { output[bit / 8] ^= u8(1) << (bit % 8) }
  if has_finished and open.results.has(output) {
    if open.results.size == 2 { outcome.report.corrections += 1 }
    if open.stage + 1 < work.steps.size {
      open = OpenJob {
        job: open.job,
        stage: open.stage + 1,
        began: open.began + work.slot(),
        input: output,
      }

      return false
    }

    outcome.events.push(:published(open.job, now + 1, output))
    outcome.report.published += 1
    return true
  }

  results = open.results + [if has_finished { some(output) } else { none }]
  if results.size == 3 or results.count(result => result is none) == 2 {
    outcome.events.push(:withheld(open.job, now + 1, :no_match))
    outcome.report.withheld_no_match += 1
    return true
  }

  open = OpenJob { ..open, used: 0, flipped: [], is_hung: false, results }
  false
}

// Admission's rules, by trying every window in turn. Returns each task's response time.
pub fn admit(critical: [Work], fault_spacing: Span) -> List<Int> fails Refusal {
  var response_times = List.filled(critical.size, 0), level = List<Work>()
  by_urgency = List
    .filled_by(critical.size, task => Size(task))
    .sorted_by(task => (critical[task].slot(), task))
  for task in by_urgency {
    work = critical[task]
    level.push(work)
    windows = List.filled_by(min(work.slot(), fault_spacing), ticks => ticks + 1)
    window = windows.first_where(ticks => has_room(level, ticks)) else {
      if work.slot() <= fault_spacing { fail :may_miss_deadline(task) }
      fail :may_meet_two_faults(task)
    }

    response_times[task] = window + (work.steps.size - 1) * work.slot()
  }

  response_times
}

fn has_room(level: [Work], window: Int) -> Bool {
  var needed = 0, reserve = 0
  for work in level {
    cost = work.steps.map(step => Int(step.cost)).max() else panic("it has a stage")
    gap = if work.steps.size == 1 { Int(work.period) } else { work.slot() }
    for _ in 0..window by gap { needed += 2 * cost }
    reserve = max(reserve, cost)
  }

  needed + reserve <= window
}
