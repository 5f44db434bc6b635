# Lines that are only for importers
Some lines do nothing for this package's own tests or proofs, which pass without them. They're there
so that a separate project can be proved and released. Each has a comment that names this page, so
`grep -rn IMPORTERS.md rerun.stet src` lists them. Only `stet test --scripts` can notice their loss.

## Short claims
A program under `must only panic explicitly` has to prove its indexes, and what each of the kernel's
calls requires. For that it can only use those of the package's claims that are short and quick to
prove. So each fact that it needs has a short claim of its own, even where a longer one says more.

| Where | What an importer learns | Which scripts in test/ fail without it |
|-|-|-|
| `Kernel.new` and `Kernel.staged` | The clock starts at 0, and each task has a position | no_panics.sh and readme_ordinary.sh |
| `StagedPlan.of` | The plan keeps its number of tasks, which the claim on `Kernel.new` rests on | no_panics.sh and readme_ordinary.sh |
| `pass_time` | How far the clock moves. Without it, `run_until`'s claim that `@now == end` isn't quick enough to use | no_panics.sh and readme_ordinary.sh |
| `Plan.admit` and `StagedPlan.admit` | Each task has a response time | no_panics.sh |
| `Kernel`, in two `claim every` lines | Only `run_until` moves the clock, and no call changes the number of positions | None today |

An importer's prover can see the last row's facts by itself, for as long as the calls stay simple.
`any_flight`, in test/no_panics.sh, relies on both after every call, and so fails if they stop being
known. The two claims make the package's own proof notice first if either stops being true.

## The borrowed `compute`
Staged admission makes up an ordinary task for each staged one, in `count_as_ordinary`. That task's
`compute` is never called, but it has to be one of the caller's. If the package stores a function of
its own there, an importer's release tries to prove again the guards of all the code that calls a
`compute`, and fails. readme_staged.sh, importers.sh and no_panics.sh all notice that.

## Proofs that importers make again
An importer's `stet prove` repeats the kernel's inner proofs, without this package's proofs/found/,
and its search can give up on a large function. So `Kernel.wake_critical` is made of small steps,
each with its own claims. As one function, it needed extra proof steps just for importers. Each of
the four scripts above runs `stet prove` in the importer's project, and would notice it giving up.
