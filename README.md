# rerun

This package is a real-time kernel for one simulated processor, on which a passing electrical fault
can spoil a calculation. Use it to find out whether a set of periodic tasks, such as a drone's
steering and its camera, can survive such faults, and what that costs.

The kernel runs each critical job twice from the same saved input, and holds the output until two
runs agree. If they don't, a third run decides. Admission reserves the time for that run, and
optional work uses it otherwise. You inject faults, and the kernel reports corrections, withheld
outputs and displaced work.

You declare what each job costs, and how far apart faults are. While both stay true, every critical
job publishes the right output by its deadline. [What's proved](#whats-proved) gives that promise in
full, and its limits.

## Running a first flight
Make a project, and add the package to it:

    stet new flight tool empty
    cd flight
    stet add PATH/TO/rerun drone/rerun

Put this program in src/main.stet, and run it with `stet run src/main.stet`. It admits one critical
task, runs it beside an optional one, and spoils a run of its second job. Every example on this page
is a whole program that runs in the same way, and prints what's shown below it.

```stet
import drone/rerun { CriticalTask, Fault, Kernel, Plan, Ticks, Timing }
import drone/rerun/board { Board, Job, OptionalEnd, Withheld }

fn double(input: [u8], edit output: [u8]) { output.store_le16(0, 2 * u16(input[0])) }

type Drone {}

Drone is Board {
  fn read_input(self, _job: Job, edit input: [u8]) { input[0] = 21 }

  fn publish(self, job: Job, now: Ticks, output: [u8]) {
    Console.print("job {job.number} gives {output.load_le16(0)} at tick {now}")
  }

  fn withhold(self, job: Job, _now: Ticks, reason: Withheld) {
    Console.print("job {job.number} is withheld: {reason}")
  }

  fn end_optional(self, _job: Job, _now: Ticks, _end: OptionalEnd) {}
}

fn main() {
  timing = Timing { period: 10, deadline: 10, cost: 3 }
  steering = CriticalTask { timing, input_size: 1, output_size: 2, compute: double }
  plan = Plan.admit([steering], fault_spacing: 50)

  camera = Timing { period: 10, deadline: 10, cost: 4 }
  var kernel = Kernel.new(plan, optional: [camera])
  kernel.inject(Fault { at: 11, damage: :flip(5) })
  with Board = Drone {} { kernel.run_until(30) }
  Console.print("{kernel.report}")
}
```
```text
job 1 gives 42 at tick 6
job 2 gives 42 at tick 19
job 3 gives 42 at tick 26
critical jobs  3 released, 3 published, 0 over cost
faults         1, of which 0 came too close
corrections    1
withheld       0 with no match, 0 late
optional jobs  2 finished, 1 dropped
ticks          21 critical (3 in third runs), 9 optional, 0 idle
displaced      3 ticks in which faults kept optional work waiting
```

These are the names that you need for ordinary tasks:

| Name | What it is |
|-|-|
| `Timing` | It gives a task's `period`, its `deadline` (at most the period), the `cost` of one run, and the `offset` of its first job. All are in ticks, whose length is up to you. |
| `CriticalTask` | It has a Timing, the sizes of its buffers and a `compute` function, whose output starts as zeros. Its `run_time` can say how long a run really takes on a given input. |
| `Plan.admit` | It gives each task's worst `response_times`, or fails with `:may_miss_deadline(task)` or `:may_meet_two_faults(task)`. |
| `Kernel.new` | It makes a kernel for a plan, and any optional tasks. A kernel can be moved, but not copied. |
| `kernel.inject` | It schedules a fault. `:flip(bit)` spoils a run's output, and `:hang` keeps the run from finishing. |
| `kernel.pause`, `kernel.resume` | They stop and restart the releases of the critical task at a position in the list that was admitted. `kernel.is_paused` has a Bool for each position. |
| `kernel.run_until` | It runs the ticks before the one given. Call it as often as you like. |
| `Board` | This is the port that you provide, for sensors and motors. A job's `task` is a position in the list that you passed. |

The demo flies a drone with no faults, with faults as declared, and in a storm. Run it from the
package's own folder:

    stet build demo/main.stet -o tmp/demo && tmp/demo

## What's proved
A long job can be cut into [stages](#a-long-job-in-stages), which are checked one at a time. An
ordinary task counts here as a task of one stage, and is proved to mean the same as one.

**The promise.** Say that all the faults that you inject are at least the plan's spacing apart. Then
every critical job that's released, and whose stages stay within their costs, is published within
its task's response time, and so by its deadline. Its output is what the stages, one after another,
make of the input that the board gave for that job.

That holds even if every stage meets a fault, whatever optional work there is, whenever tasks are
paused or resumed, and even if other jobs are over their cost.

**With any faults at all,** you can still rely on these:
- An output is published, or handed to the next stage, exactly when two finished runs of its stage
  match byte for byte. Neither a fault nor a rerun changes the input that those runs start from.
- Once the kernel has run past a released job's deadline, the job has been published or withheld,
  exactly once and no later than that deadline.
- Optional work never delays a stage that has begun, and the processor never idles while such a
  stage or an optional job is waiting. Of those stages, only the most urgent runs.
- A task releases a job, and has its input read once, at each of its usual times at which it isn't
  paused, and at no other time. Only your calls pause or resume a task.
- A job's input starts as zeros, and it and each stage's output have the sizes that you declared.
- The report's counts of released, published and withheld jobs equal the calls that the board got.
  Its critical, optional and idle ticks add up to the time that has passed. It counts each fault
  once, and none as too close if all are spaced as declared.

**Admission** gives each task the shortest window that has room, as "How it schedules" counts that.
It refuses a task only if no such window fits within the slot or the spacing, whichever the refusal
names.

The claims on `Kernel.run_until`, in rerun.stet, state the promise exactly, and src/schedule.stet
says why admission leaves enough room. `stet doc rerun.stet --list-claims -v` lists every claim,
including those about the kernel's inner workings.

## Where the proofs stop
- An agreed output is only proved to be right while faults are spaced as declared. Two that come too
  close, and do the very same damage to two runs of one stage, make a wrong output agree with
  itself. No vote can notice that, so the board isn't warned. The output is published or handed on,
  and may count as a correction, as the demo's storm shows. So write each later stage to cope with
  any bytes of its input's size.
- The promise needs all the faults that a kernel has been given to be spaced, even those long past
  or yet to come. If they come closer, jobs may be withheld, and the report counts those faults.
- The proofs are about the simulation, in which a fault can't touch saved inputs, held outputs or
  the kernel, and switching tasks takes no time.
- Admission's count is cautious about offsets and stages, so a refused task might never have been
  late. Its search is proved to end, but not to be quick: it may try one window for each task, plus
  one for each tick of the spacing.
- The kernel's own loops end, and no index, sum or precondition inside it can fail, apart from those
  under "Checked as it runs". But your `run_time` or board could still panic or loop, and so could
  a `compute` whose run time is within its cost. That stops every task.
- All this is proved for the `compute` functions and boards in this package, and not for yours. Your
  own `stet prove` repeats some of the kernel's inner proofs, which takes about half a minute the
  first time, but not the promise. To have a rule proved of your program, write it as a claim on
  your function that calls `run_until`.

## What's only tested
The whole kernel is compared with a tick-by-tick model, in tests/, on tasks of up to four stages
whose buffers differ in size and whose run times depend on their inputs, with and without pauses.
Admission has a model too. Those and the plain tests are all that check the following:
- A run takes all of its run time. A fault spoils the run that holds the processor, and does the
  damage that you gave.
- A stage that's over its cost is never computed. That's proved of the kernel's call of `compute`,
  but it's only tested that there's no other such call.
- Optional jobs are released, finished and dropped at the right times, and run in the right order.
- The rest of the report is right: corrections, jobs over cost, which reason a job was withheld for,
  how many faults came too close, optional jobs, and third-run and displaced ticks. So are
  `withheld()`, and the text of the report and of a refusal.
- A refusal gives the right reason if a task fits neither limit.
- Admission's room is really needed if all the tasks are ordinary and start together. One fault can
  then reach each response time, and can make a task that's refused for its deadline miss it.
- The kernel recovers from a storm. The promise holds again for the jobs that are released once it's
  over and no stage that has begun is undecided.

Scripts in test/ time long flights. Others release each example on this page from a project of its
own, and compare what it prints. They do the same for programs that mix staged and ordinary tasks,
or forbid unplanned panics.

## Checked as it runs
A deadline beyond its period, an empty list of stages, a time beyond 2^60, a fault in the past,
running backward, or pausing or resuming a position outside the plan's list is the caller's mistake,
and panics.

The kernel would also panic if a count or the backlog behind "displaced" passed 2^63, or if it found
no timer, fault or stage where there has to be one. None of those should be able to happen.

## A long job in stages
A job that could outlast the fault spacing is refused, since two faults could reach it. Give it as a
list of stages, and only each stage has to fit. Here both stages of the first job meet a fault:

```stet
import drone/rerun { Fault, Kernel, Stage, StagedPlan, StagedTask, Ticks }
import drone/rerun/board { Board, Job, OptionalEnd, Withheld }

fn add_one(input: [u8], edit output: [u8]) { output[0] = input[0] + 1 }
fn double(input: [u8], edit output: [u8]) { output.store_le16(0, 2 * u16(input[0])) }

type Drone {}

Drone is Board {
  fn read_input(self, _job: Job, edit input: [u8]) { input[0] = 21 }

  fn publish(self, job: Job, now: Ticks, output: [u8]) {
    Console.print("job {job.number} gives {output.load_le16(0)} at tick {now}")
  }

  fn withhold(self, job: Job, _now: Ticks, reason: Withheld) {
    Console.print("job {job.number} is withheld: {reason}")
  }

  fn end_optional(self, _job: Job, _now: Ticks, _end: OptionalEnd) {}
}

fn main() {
  stages = [
    Stage { cost: 3, output_size: 1, compute: add_one },
    Stage { cost: 3, output_size: 2, compute: double },
  ]

  route = StagedTask { period: 40, deadline: 40, input_size: 1, stages }
  plan = StagedPlan.admit([route], fault_spacing: 10)
  Console.print("the response time is at most {plan.response_times[0]}")

  var kernel = Kernel.staged(plan)
  kernel.inject(Fault { at: 1, damage: :flip(5) })
  kernel.inject(Fault { at: 21, damage: :hang })
  with Board = Drone {} { kernel.run_until(80) }
  Console.print("{kernel.report.corrections} corrections")
}
```
```text
the response time is at most 29
job 1 gives 44 at tick 29
job 2 gives 44 at tick 66
2 corrections
```

The first stage gets the job's input, and each later one gets the agreed output of the one before.
The board sees only the last stage's output. A task's *slot* is its deadline divided by its number
of stages, rounded down. Each stage begins a slot after the one before, never sooner, though it may
have to wait for the processor. It has to be agreed by the end of its own slot. If it isn't, the job
is withheld, and no later stage runs.

| Name | What it is |
|-|-|
| `Stage` | It has a `cost`, an `output_size`, a `compute` function and perhaps a `run_time`, as a CriticalTask does. |
| `StagedTask` | It has a `period`, a `deadline`, an `offset` and an `input_size`, and one or more `stages`. |
| `StagedTask.of` | It turns a CriticalTask into a task of one stage that behaves the same, to go in the same plan. |
| `StagedPlan.admit` | It works as `Plan.admit` does. A staged task's response time is an upper bound, which it may never reach. |
| `Kernel.staged` | It works as `Kernel.new` does, for a StagedPlan. |

## Pausing a task
Pause a critical task, ordinary or staged, while it isn't needed, and other work gets its time. This
program skips its task's second and third jobs:

```stet
import drone/rerun { CriticalTask, Kernel, Plan, Ticks, Timing }
import drone/rerun/board { Board, Job, OptionalEnd, Withheld }

fn double(input: [u8], edit output: [u8]) { output.store_le16(0, 2 * u16(input[0])) }

type Drone {}

Drone is Board {
  fn read_input(self, _job: Job, edit input: [u8]) { input[0] = 21 }

  fn publish(self, job: Job, now: Ticks, output: [u8]) {
    Console.print("job {job.number} gives {output.load_le16(0)} at tick {now}")
  }

  fn withhold(self, job: Job, _now: Ticks, reason: Withheld) {
    Console.print("job {job.number} is withheld: {reason}")
  }

  fn end_optional(self, _job: Job, _now: Ticks, _end: OptionalEnd) {}
}

fn main() {
  timing = Timing { period: 10, deadline: 10, cost: 3 }
  steering = CriticalTask { timing, input_size: 1, output_size: 2, compute: double }
  var kernel = Kernel.new(Plan.admit([steering], fault_spacing: 50))
  with Board = Drone {} {
    kernel.run_until(8)
    kernel.pause(0)
    kernel.run_until(25)
    kernel.resume(0)
    kernel.run_until(40)
  }
}
```
```text
job 1 gives 42 at tick 6
job 4 gives 42 at tick 36
```

No task starts paused. Each call counts from the first tick that hasn't been run, and repeating one
does nothing. Skipped releases aren't made up or reported, and leave a gap in the jobs' numbers. The
task keeps its reserved room, so resuming it is never refused.

**A job that was released before the pause still runs to its end,** through all of its stages, and
is published or withheld as usual. So the board may hear of that one job after you pause.

## If your program forbids unplanned panics
Under `must only panic explicitly`, your release has to prove that each call is allowed. It knows
that a new kernel's clock is 0, that only `run_until` moves it, to just the time that you gave, and
that a kernel always has a position for each admitted task. It doesn't know the sizes of the buffers
that your `compute`, `run_time` and board are given, so those have to check them:

```stet
import drone/rerun { CriticalTask, Fault, Kernel, Plan, Ticks, Timing }
import drone/rerun/board { Board, Job, OptionalEnd, Withheld }

must only panic explicitly

fn double(input: [u8], edit output: [u8]) {
  if input.size != 1 or output.size != 2 { panic("the buffers have their declared sizes") }
  output.store_le16(0, 2 * u16(input[0]))
}

type Drone {}

Drone is Board {
  fn read_input(self, _job: Job, edit input: [u8]) {
    if input.size != 1 { panic("the input has its declared size") }
    input[0] = 21
  }

  fn publish(self, job: Job, now: Ticks, output: [u8]) {
    if output.size != 2 { panic("the output has its declared size") }
    Console.print("job {job.number} gives {output.load_le16(0)} at tick {now}")
  }

  fn withhold(self, job: Job, _now: Ticks, reason: Withheld) {
    Console.print("job {job.number} is withheld: {reason}")
  }

  fn end_optional(self, _job: Job, _now: Ticks, _end: OptionalEnd) {}
}

fn main() {
  timing = Timing { period: 10, deadline: 10, cost: 3 }
  steering = CriticalTask { timing, input_size: 1, output_size: 2, compute: double }
  var kernel = Kernel.new(Plan.admit([steering], fault_spacing: 50))
  kernel.inject(Fault { at: 1, damage: :flip(5) })
  with Board = Drone {} {
    kernel.run_until(8)
    kernel.pause(0)
    kernel.run_until(25)
    kernel.resume(0)
    kernel.run_until(40)
  }
}
```
```text
job 1 gives 42 at tick 9
job 4 gives 42 at tick 36
```

If a time or a position comes from outside, test it against `kernel.now` or `kernel.is_paused.size`
first. If you hand the kernel to a function of your own, say what that needs with a `require`.

## How it schedules
Priorities are fixed. A shorter slot preempts a longer one, and in a tie the earlier task in the
list goes first. An ordinary task's slot is its deadline. All optional work ranks below all critical
work, and gets all the time that critical work doesn't need.

A task is admitted if some window, no longer than its slot or the fault spacing, has room for two
runs of every job at its priority or above, plus one more of the longest of those runs. So the tasks
share one reserve, and no stage can meet two faults. A task of several stages is counted as if it
released its costliest stage once every slot. Its response time is that window, plus a slot for each
stage before the last.

Admission ignores offsets, and allows for all the tasks being released at once. Its search has no
cap, and its time grows with the square of the number of tasks. 10,000 take from 0.3 to 3 s, but a
processor that's all but full can take far longer: 20 tasks of cost 1 with periods of 3, 9, 27 and
so on take 12 s, and each one more triples that.

A stage whose `run_time` is over its cost is stopped at that cost, twice, and its job is withheld.
Its `compute` is never called, so it takes no real time, even if it would loop or panic.

The kernel makes its buffers once, and skips from event to event. With 16-byte buffers, a job and
its runs take about 55 ns among 64 tasks, and 130 ns among 10,000 (test/long_flight.stet). A stage
takes about as long as an ordinary job (test/long_route.stet). A pause isn't free, since each
skipped release takes about 15 ns, however many stages its task has (test/long_skips.stet).
