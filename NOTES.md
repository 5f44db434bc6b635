# Notes

## Open questions about the spec
- **What if two faults could reach one job?** Three runs can outvote only one fault. The spec still
  promises every admitted job its deadline, so admission refuses a task whose jobs could stay open
  for longer than the fault spacing. The other way out would be a fourth run.
- **What is "displaced" optional work?** It's taken to be the ticks in which optional work was
  waiting, and the processor was busy with critical work only because of faults.
- **Does optional work have outputs?** It runs once, so nothing of it could be published under the
  first rule. It's given time, and the board is told whether each job finished or was dropped.
- **What can a fault spoil?** Only the run that holds the processor. The saved inputs, the outputs
  that are being held and the kernel itself are taken to be in protected memory.
- **May a storm publish a wrong output?** Two faults that are too close, and do the same damage to
  two runs of one job, make them match. The spec allows that output, and the board isn't warned. In
  the demo's storm, 17 of 14,958 commands are wrong. Only runs that differ in how they compute or
  encode the output could notice, which changes what a task has to provide.
- **Should admission give up on a long search?** It's exact, and isn't a real-time step. 10,000
  ordinary tasks take under a second, but a processor that's all but full can take far longer. Tasks
  of cost 1 with periods of 3, 9, 27 and so on take 12 s if there are 20, and each one more triples
  that. A limit on the search would need a third kind of refusal, and would refuse some tasks that fit.
- **Should offsets earn room?** Admission ignores them, so it refuses some tasks that their offsets
  keep apart. An exact answer could mean following the schedule until it repeats.

## Rules that must always hold
1. An output is published only when two runs of its job match byte for byte.
2. A job publishes at most once.
3. Every run of a job starts from the same saved inputs.
4. An admitted critical job publishes the right output by its deadline, while costs and fault
   spacing stay as declared. A job that's over its cost harms no other job.
5. Optional work never delays a deciding run, or any other critical run.
6. Time that critical work doesn't need goes to optional work.
7. No critical job is lost silently: one that doesn't publish is reported as withheld.

## Other rules
- Tasks are periodic, and are admitted all together before the kernel starts.
- Each kernel that's made from a plan numbers its jobs from 1.
- A task that fits neither its deadline nor the fault spacing is refused for the shorter of them, and
  in a tie for its deadline.
- Of two critical tasks with the same deadline, the earlier in the list goes first. Optional tasks
  go in the order of their list.
- A task's cost includes comparing its outputs. Switching tasks takes no time.
- A run that reaches its declared cost without finishing is stopped, and has no vote. After two
  stopped runs, the job is withheld without a third.
- A job may finish exactly at its deadline. One that hasn't is withheld, or dropped if it's
  optional, as that tick begins, so `run_until` has to go past the deadline to report it.
- A job's input and output have the sizes that its task declared, and start as zeros.
- A fault that lands on optional work or on an idle processor is counted, and does nothing else.
- `:flip` counts bits from the lowest of the first byte, and wraps around the output.
