# Notes

## Rules that must always hold
A `CriticalTask` is a task of one stage.

1. An output is published only when two runs of its job's last stage match byte for byte. The board
   sees no other stage's output.
2. Each critical job ends exactly once: it's published, or else it's reported as withheld.
3. Every run of a stage starts from its own job's saved input, or from the agreed output of that
   job's previous stage. Nothing unchecked is handed on, and an agreed stage is never run again.
4. While costs and fault spacing stay as declared, an admitted job publishes the right output within
   its response time, even if every stage meets a fault. A job that's over its cost harms no other,
   in real time as well as in ticks.
5. Optional work gets just the time that critical work doesn't need. It never delays a stage that
   has begun, in any of its runs, and a job needs no time between its stages.
6. A task releases a job, and has its input read, at each of its usual times at which it isn't
   paused, and at no other time.
7. Each example in README.md releases from a separate project, and prints what README.md shows.

## Other rules
These are the ones that SPEC.md and README.md don't give.

- Tasks are periodic, and are admitted all together before the kernel starts. Each kernel numbers a
  task's usual release times from 1.
- Of several pauses and resumes of a task before one tick, the last counts. Optional tasks can't be
  paused.
- A task with no room is refused for its deadline if its slot is no longer than the spacing, and
  otherwise for the spacing. A slot of zero has no room. The most urgent such task is the one named.
- A stage's cost includes comparing its outputs, and handing an output on takes no time.
- A run that reaches its stage's declared cost without finishing is stopped, and has no vote. After
  two stopped runs, the job is withheld without a third. There's never a fourth run.
- A stage may be agreed exactly as its slot ends, and an optional job may finish exactly at its
  deadline. Otherwise the job is withheld as late, or dropped, as that tick begins, so `run_until`
  has to go past it to report that. Ticks of the deadline that rounding leaves over aren't used.
- After a job is withheld, its task's next job starts afresh.
- A fault that lands on optional work or on an idle processor is counted, and does nothing else.
- `:flip` counts bits from the lowest of the first byte, and wraps around the stage's output.
- Optional tasks go in the order of their list, and have no outputs. The board is told whether each
  job finished or was dropped.
- Released, published, withheld and over cost count jobs. A job is over cost once a stage begins
  that needs longer than it declared, whether or not that stage gets the processor.
- Each stage that a third run decides is a correction, even if its job is later withheld.
- Displaced ticks are those in which optional work was waiting, and critical work ran only because
  of faults. That's measured against the stages that really began, had no fault hit their runs.
