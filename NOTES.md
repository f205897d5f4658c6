# Notes

## Open questions
None.

## Rules that must always hold
1. No task ever has old and new versions of patched routines on its stack together.
2. A child starts on its parent's version.
3. Code is released only when the count of tasks using it is exactly zero, and no task runs it again.
   That goes for the old code after a patch, and for the new code after a reversal.
4. A task's mask says that it's safe exactly when no replaced routine is on its stack.
5. The completion time is when the last task left. If there's none, every holdout is named.
6. A nudge wakes only an interruptible sleeper that is holding things up.
7. If the report says "never", waiting longer wouldn't help.
8. Each start of a window gets the verdicts, times and holdouts that it gets alone with
   `--patch-at`. Trying one start never affects another.
9. No start is skipped, and none is worse than the one called worst. So a window exits with 0 only
   if the patch finishes from every start.
10. Only a named task that's holding up the patch when the kill comes is killed.
11. A killed task takes no more steps, and a block is never cut short.
12. No kill is hidden: each task that it takes is counted as killed or marked, and a window lists
    every start's kills.

## Other rules
### Decided by the owner
- **Only the replaced routines are "affected".** Their callers and callees aren't. If a routine is
  inlined, the patch has to replace the routines that it's inlined into.
- **A task is checked at the start, and at the instant its last replaced routine returns.** A kernel
  that polls its tasks will finish later, by up to its polling period or more.
- **A nudge ends an interruptible sleep early,** and the script carries on from the next step. No
  system call is restarted.
- **Tasks only affect each other by forking.** There are no locks, and no queue for a processor.
- **A patch that was hardly rehearsed passes.** It exits with 0 even if it's listed as "Not
  rehearsed", or one of the files is empty. There's no warning at all if the only call to a replaced
  routine comes after an endless step.
- **"Never" doesn't look ahead.** A holdout that's bound to reach `block forever`, but only after
  the limit, gets "hasn't finished". So "never" can be trusted, but its absence promises nothing.
- **Children that one line forks at one instant are in no set order.**
- **There's no cap on the steps that a rehearsal follows.**
- **A kill that comes too late still rules out "never".** If `--kill-after` is longer than `--limit`
  or `--reverse-after`, nobody is killed. But waiting longer would let the kill come, so by rule 7 a
  named holdout in an endless run, sleep or loop gets "hasn't finished", and in a window it's "held
  up" and not "stuck". A nudge that comes after the limit is treated in the same way.
- **A window's report doesn't warn of the instants that weren't tried,** either between its steps or
  after the last one.
- **There's no warning if a time in a scenario is rounded down, or a file has been cut short.**
- **An endless loop is refused if it would take no time on one of the versions,** and the error
  doesn't say which.

### A rehearsal
- At one instant, the tasks' steps come first, then a nudge and the steps that it sets off, then the
  kill, and then the start of a patch or a reversal, or the limit. So a patch at 0s finds each task
  in its first wait, and one that finishes just at the limit or at `--reverse-after` has finished.
- Nudges are timed from the start of the patch, and afresh from the start of a reversal. Each ends
  one sleep at most, and one that finds a task running or blocked is lost.
- A replacement's steps are all of its code. One that has none takes no time.
- A routine's own code can't lead back to it. A script can nest a routine inside itself.
- "Will never switch" is said of just those tasks that are already in an endless wait or loop inside
  a replaced routine. One that would reach such a step after the limit is just a holdout. While
  nudges are on, `sleep forever` isn't endless, even if the next nudge comes after the limit. For a
  task that has been killed, or that the patch's kill has yet to reach, only `block forever` is.
- The last tasks to leave are listed latest first. Ties among them, and all the holdouts, go by the
  order of their `task` or `fork` lines and then by fork time. A child that leaves at the instant
  it's forked isn't listed.
- "Not rehearsed" lists the replaced routines that no script or old code leads to. It doesn't ask
  whether a call is reached in time, and doesn't change the exit code.
- A scenario with no `replace` or no `task` is an error, so a forgotten file can't pass for success.
- Lines end with LF or CR LF. A comment that goes on past any other line break, such as a lone CR, is
  an error, so it can't hide the lines after it.
- A report shows a control character in a file's name as U+FFFD.
- A longer limit adds no work to a patch that finishes early. Tasks that have switched only cost
  time if the patch is reversed.
- Times in a report are from boot, apart from the lengths in the verdict and of a delay. A time in a
  scenario is rounded down to the microsecond, and has to be at least 1us.

### The kill
- A name stands for every task that has it, even if they come from several `fork` lines.
- It takes a child that's forked at its own instant, and none that's forked later. If that child
  dies at once, it's counted as killed, and isn't listed.
- A task that's killed while it's blocked is counted and listed as killed when its block ends, even
  if its next step would have let it switch. If the block outlasts the patch, it's a marked holdout,
  and isn't counted as killed. A reversal doesn't save it.

### A window
- A stretch is a run of neighboring starts with one outcome, as long as it can be. The longest that
  finishes is the one with the most starts, and the earliest on a tie.
- "Holding up the patch" counts the starts at which a task was a holdout of the patch, reversed or
  not. A task goes by its name and its outermost replaced routine, and each such pair counts once
  for a start, even if it stands for children of several `fork` lines. The most starts come first,
  then it goes by name and by routine, in byte order. "Holding up the reversal" is the same.
- "Killed" lists the most starts first, and then goes by name in byte order. It's left out if it's
  empty.
- A late window costs about what it costs near boot, plus a late rehearsal or two. The only tasks
  that may cost time at each start are those that enter a replaced routine, or fork children that
  do, until they're past the last call or loop that does so.
