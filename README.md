# rerun

A real-time kernel for one simulated processor, on which a passing fault can spoil a calculation. It
runs each critical job twice from the same saved input, and holds the output until two runs agree.
If they don't, a third run decides. Admission reserves the time for that run, and optional work uses
it otherwise. You inject faults, and it reports corrections, withheld outputs and displaced work.

## Using it
Add the package with `stet add PATH/TO/rerun drone/rerun`. Then:

```stet
import drone/rerun { CriticalTask, Fault, Kernel, Plan, Ticks, Timing }
import drone/rerun/board { Board, Job, OptionalEnd, Withheld }

fn double(input: [u8], edit output: [u8]) { output.store_le16(0, 2 * u16(input[0])) }

type Drone {}

Drone is Board {
  fn read_input(self, _job: Job, edit input: [u8]) { input[0] = 21 }

  fn publish(self, job: Job, now: Ticks, output: [u8]) {
    Console.print("job {job.number} gives {output.load_le16(0)} at tick {now}")
  }

  fn withhold(self, job: Job, _now: Ticks, reason: Withheld) {
    Console.print("job {job.number} is withheld: {reason}")
  }

  fn end_optional(self, _job: Job, _now: Ticks, _end: OptionalEnd) {}
}

fn main() {
  timing = Timing { period: 10, deadline: 10, cost: 3 }
  steering = CriticalTask { timing, input_size: 1, output_size: 2, compute: double }
  plan = Plan.admit([steering], fault_spacing: 50)

  camera = Timing { period: 10, deadline: 10, cost: 4 }
  var kernel = Kernel.new(plan, optional: [camera])
  kernel.inject(Fault { at: 11, damage: :flip(5) })
  with Board = Drone {} { kernel.run_until(30) }
  Console.print("{kernel.report}")
}
```
```text
job 1 gives 42 at tick 6
job 2 gives 42 at tick 19
job 3 gives 42 at tick 26
critical jobs  3 released, 3 published, 0 over cost
faults         1, of which 0 came too close
corrections    1
withheld       0 with no match, 0 late
optional jobs  2 finished, 1 dropped
ticks          21 critical, 9 optional, 0 idle
displaced      3 ticks of optional work, by 3 of third runs
```

| Name | What it is |
|-|-|
| `Timing` | A task's `period`, its `deadline` (at most the period), the `cost` of one run, and the `offset` of its first job. All are in ticks, whose length is up to you |
| `CriticalTask` | A Timing, the sizes of its buffers and a `compute` function. `run_time` can say how long a run really takes on a given input |
| `Plan.admit` | Gives each task's worst `response_times`, or fails with `:may_miss_deadline(task)` or `:may_meet_two_faults(task)` |
| `Kernel.new` | Makes a kernel for a plan, and any optional tasks. It can be moved, but not copied |
| `kernel.inject` | Schedules a fault. `:flip(bit)` spoils a run's output, and `:hang` keeps the run from finishing |
| `kernel.run_until` | Runs the ticks before the one given. Call it as often as you like |
| `Board` | The port that you provide, for sensors and motors. A job's `task` is a position in the list that you passed |

The demo flies a drone with no faults, with faults as declared, and in a storm:

    stet build demo/main.stet -o tmp/demo && tmp/demo

## How it schedules
Priorities are fixed, and a shorter deadline preempts a longer one. All optional work ranks below
all critical work. A task is admitted if some window, no longer than its deadline or the fault
spacing, has room for two runs of every job at its priority or above, plus one more of the longest
of those runs. So the tasks share one reserve, and no job can meet two faults. Admission ignores
offsets, and allows for all the tasks being released at once.

If faults come closer than declared, jobs may be withheld, and the report counts those faults. Two
that do the very same damage to two runs of one job make a wrong output agree with itself, which no
vote can notice. The demo's storm shows that.

The kernel makes its buffers once, and skips from event to event. With 16-byte buffers, a job and
its runs take about 50 ns among 64 tasks, and 125 ns among 10,000 (test/long_flight.stet).

## What's proved
**The promise.** If every two faults that you inject are at least the plan's spacing apart, each
critical job whose run time is within its cost is published, within its task's response time and so
by its deadline. The output is what `compute` makes of the input that the board gave for that job.
That holds whatever optional work there is, and even if other jobs are over their cost. The claims
are on `Kernel.run_until`, and src/schedule.stet has the reason that admission's room is enough.

**With any faults at all:**
- An output is published exactly when a run's output matches an earlier one of the same job, byte
  for byte.
- Each critical job is released on time. Once the kernel has run past its deadline, it has ended in
  exactly one output or one withholding. Neither comes after the deadline, and a job is only
  withheld as late at its deadline.
- A job's input has its declared size, starts as zeros, and is read once. Neither a fault nor a
  rerun changes it. A run that no fault hits hands the ballot what `compute` makes of it.
- Ranks follow deadlines, with ties in the order of the list, and only the most urgent open job runs.
- While any critical job is open, for any of its runs, no time goes to optional work or to idling.
  Otherwise the processor idles only if no optional job is waiting.
- The report's counts of released, published and withheld jobs equal the calls that the board got,
  and its critical, optional and idle ticks add up to the time that has passed. It counts each
  fault once, in its own tick, and counts none as too close if all are spaced as declared.

**Admission** gives each task the shortest window with the room that's described above. It refuses
a task only if no such window fits within the deadline or the spacing, whichever the refusal names.
It tries at most one window for each task and one for each tick of the spacing. That can still be
slow, as NOTES.md says.

**Where the proofs stop:**
- They're about the simulation. A fault reaches only the run that holds the processor, and switching
  tasks takes no time.
- The promise needs all the faults that a kernel has been given to be spaced, even those long past
  or yet to come.
- The kernel's own loops end, but your `compute`, `run_time` and board could still panic or loop.
- No index, sum or precondition inside the kernel can fail, apart from those that are listed under
  "Checked as it runs".

Stet proves all this for the `compute` functions and boards in this package. Your own `stet prove`
goes over just the kernel's inner claims again, which takes a few seconds once. To have more proved
of your program, put a claim on your function that calls `run_until`.

## What's only tested
The whole kernel is compared with a tick-by-tick model, in tests/, on tasks whose buffers differ in
size and whose run times depend on their inputs. That and the plain tests cover:
- That a run takes all of its run time, and that a fault does the damage that it names.
- When optional jobs are released, finished and dropped, and in what order they run.
- The rest of the report: corrections, jobs over cost, which reason a job was withheld for, how many
  faults came too close, optional jobs, and third-run and displaced ticks. Also `withheld()`, and the
  text of the report and of a refusal.
- That admission's room is really needed if all the tasks start together. One fault can then reach
  each response time, and can make a task that's refused for its deadline miss it.
- That the kernel recovers from a storm. The promise holds again for the jobs that are released once
  it's over and no critical job is open.

## Checked as it runs
A deadline beyond its period, a time beyond 2^60, a fault in the past, or running backward is the
caller's mistake, and panics.

The kernel would also panic if a count or the backlog behind "displaced" passed 2^63, or if it found
no timer or fault where it has just seen one. None of those should be able to happen.
