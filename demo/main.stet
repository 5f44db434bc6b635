// Flies a delivery drone for a minute in three kinds of weather. A tick is a microsecond.
import random
import rerun { CriticalTask, Fault, Kernel, Plan, Span, Ticks, Timing }
import rerun/board { Board, Job, OptionalEnd, Withheld }

const ms = 1000
const flight_time = 60_000 * ms
const fault_spacing = 100 * ms

// The critical tasks. A job's `task` is its position here.
table Duty | period: Span | cost: Span | target: u8 {
  attitude | 5 * ms       | 600        | 128
  altitude | 20 * ms      | 2 * ms     | 120
  cooler   | 100 * ms     | 5 * ms     | 4
}

// A proportional controller, which turns a sensor's reading into a command.
fn steer(input: [u8], edit output: [u8], target: u8) {
  output.store_le32(0, u32(1500 + 4 * (Int(target) - input[0])))
}

fn task_for(duty: Duty) -> CriticalTask {
  CriticalTask {
    timing: Timing { period: duty.period, deadline: duty.period, cost: duty.cost },
    input_size: 1,
    output_size: 4,
    compute: steer(_, _, duty.target),
  }
}

// The drone's sensors and motors. It also checks each command, which only a simulation can do.
type Drone { wrong_commands: Int = 0 }

Drone is Board {
  fn read_input(self, job: Job, edit input: [u8]) { input[0] = reading(job) }

  fn publish(edit self, job: Job, _now: Ticks, output: [u8]) {
    var right = [u8(0); 4]
    steer([reading(job)], edit right, Duty.all[job.task].target)
    if output != right { @wrong_commands += 1 }
  }

  // The motors keep to their last command.
  fn withhold(self, _job: Job, _now: Ticks, _reason: Withheld) {}

  fn end_optional(self, _job: Job, _now: Ticks, _end: OptionalEnd) {}
}

// Each sensor wobbles around its target.
fn reading(job: Job) -> u8 { u8(Duty.all[job.task].target + job.number % 7 - 3) }

// Injects faults at random, between `least_gap` and twice that apart.
fn inject_faults(edit kernel: Kernel, least_gap: Span) {
  var rng = random.new(7), at = rng.below(least_gap)
  while at < flight_time {
    kernel.inject(Fault { at, damage: if rng.chance(0.2) { :hang } else { :flip(rng.below(32)) } })
    at += rng.between(least_gap, 2 * least_gap)
  }
}

fn fly(title: Str, plan: Plan, least_gap: Span?) {
  telemetry = Timing { period: 50 * ms, deadline: 50 * ms, cost: 5 * ms }
  camera = Timing { period: 100 * ms, deadline: 100 * ms, cost: 33 * ms }
  var kernel = Kernel.new(plan, [telemetry, camera]), drone = Drone {}
  if least_gap is some(gap) { inject_faults(edit kernel, gap) }

  with Board = edit drone { kernel.run_until(flight_time) }
  Console.print("\n{title}\n{kernel.report}\nwrong commands {drone.wrong_commands}")
}

fn main() {
  plan = Plan.admit(Duty.all.map(task_for), fault_spacing)
  for position, duty in Duty.all {
    Console.print(
      "{duty.name} publishes within {plan.response_times[position]} of {duty.period} us"
    )
  }

  fly("With no faults", plan, none)
  fly("With faults at least 100 ms apart, as declared", plan, fault_spacing)
  fly("With faults as little as 5 ms apart", plan, 5 * ms)
}
