// The rules, followed one tick at a time with plain lists. It calls none of the kernel's code, and
// runs any tasks, whether or not they would be admitted.
import rerun { Fault, Report, Span, Ticks, Timing }
import rerun/board { Job }
import ./rig { Event, choose_run_time, input_of, right_output }

// Each job's input chooses one of the `run_times`.
pub data Work { timing: Timing, run_times: List<Span>, input_size: Size = 2, output_size: Size = 2 }

pub fn Work.run_time(self, job: Job) -> Span {
  choose_run_time(input_of(job, @input_size), @run_times)
}

pub fn Work.output(self, job: Job) -> List<u8> { right_output(job, @input_size, @output_size) }

pub data Scenario {
  critical: List<Work>,
  optional: List<Timing> = [],
  fault_spacing: Span,
  faults: List<Fault> = [],
  end: Ticks,
}

pub data Outcome {
  events: List<Event> = [],
  reads: List<(Job, Size)> = [],
  report: Report = Report {},
  busy: Set<Int> = Set(),
}

// `results` has an entry for each run that has ended, which is none if the run was stopped.
type OpenJob {
  job: Job,
  used: Int = 0,
  flipped: List<Int> = [],
  is_hung: Bool = false,
  results: List<List<u8>?> = [],
}

pub fn predict(scenario: Scenario) -> Outcome {
  calm = follow(Scenario { ..scenario, faults: [] }, Set())
  follow(scenario, calm.busy)
}

fn follow(scenario: Scenario, busy_without_faults: Set<Int>) -> Outcome {
  var outcome = Outcome {}
  var critical = List<OpenJob?>.filled(scenario.critical.size, none)
  var optional = List<OpenJob?>.filled(scenario.optional.size, none)
  by_urgency = List
    .filled_by(critical.size, task => Size(task))
    .sorted_by(task => (scenario.critical[task].timing.deadline, task))

  for now in 0..scenario.end {
    for task in by_urgency {
      work = scenario.critical[task]
      if critical[task] is some(open) and now == open.job.released + work.timing.deadline {
        outcome.events.push(:withheld(open.job, now, :late))
        outcome.report.withheld_late += 1
        critical[task] = none
      }

      if released_at(task, work.timing, now) is some(job) {
        critical[task] = OpenJob { job }
        outcome.reads.push((job, work.input_size))
        outcome.report.released += 1
        if work.run_time(job) > work.timing.cost { outcome.report.over_cost += 1 }
      }
    }

    for task, timing in scenario.optional {
      if optional[task] is some(open) and now == open.job.released + timing.deadline {
        outcome.events.push(:optional(open.job, now, :dropped))
        outcome.report.optional_dropped += 1
        optional[task] = none
      }

      if released_at(task, timing, now) is some(job) { optional[task] = OpenJob { job } }
    }

    waiting = optional.find_where(open => open is not none)
    if by_urgency.first_where(task => critical[task] is not none) is some(task) {
      outcome.busy.add(now)
      if waiting is not none and not busy_without_faults.has(now) {
        outcome.report.displaced_ticks += 1
      }

      edit open = critical[task] else panic("it's open")
      has_ended = tick(edit open, scenario.critical[task], scenario.faults, now, edit outcome)
      if has_ended { critical[task] = none }
    } else if waiting is some(task) {
      edit open = optional[task] else panic("it's open")
      open.used += 1
      outcome.report.optional_ticks += 1
      if open.used == scenario.optional[task].cost {
        outcome.events.push(:optional(open.job, now + 1, :finished))
        outcome.report.optional_finished += 1
        optional[task] = none
      }
    } else {
      outcome.report.idle_ticks += 1
    }
  }

  times = scenario.faults.map(fault => fault.at).filter(at => at < scenario.end).sorted()
  outcome.report.faults = times.size
  for i in 1..times.size {
    if times[i] - times[i - 1] < scenario.fault_spacing { outcome.report.faults_too_close += 1 }
  }

  outcome
}

fn released_at(task: Size, timing: Timing, now: Ticks) -> Job? {
  if now < timing.offset or (now - timing.offset) % timing.period != 0 { return none }
  Job { task, number: (now - timing.offset) / timing.period + 1, released: now }
}

// Runs a critical job for one tick, and returns whether that ended it.
fn tick(edit open: OpenJob, work: Work, faults: [Fault], now: Int, edit outcome: Outcome) -> Bool {
  outcome.report.critical_ticks += 1
  if open.results.size == 2 { outcome.report.third_run_ticks += 1 }
  for fault in faults.filter(fault => fault.at == now) {
    match fault.damage {
      :flip(bit) => if work.output_size > 0 { open.flipped.push(bit % (8 * work.output_size)) }
      :hang => open.is_hung = true
    }
  }

  open.used += 1
  has_finished = open.used == work.run_time(open.job) and not open.is_hung
  if not has_finished and open.used < work.timing.cost { return false }

  var output = work.output(open.job)
  for bit in open.flipped { output[bit / 8] ^= u8(1) << (bit % 8) }
  if has_finished and open.results.has(output) {
    outcome.events.push(:published(open.job, now + 1, output))
    outcome.report.published += 1
    if open.results.size == 2 { outcome.report.corrections += 1 }
    return true
  }

  results = open.results + [if has_finished { some(output) } else { none }]
  if results.size == 3 or results.count(result => result is none) == 2 {
    outcome.events.push(:withheld(open.job, now + 1, :no_match))
    outcome.report.withheld_no_match += 1
    return true
  }

  open = OpenJob { job: open.job, results }
  false
}
