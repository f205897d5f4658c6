# Notes

## Open questions
None.

## Rules that must always hold
1. No task ever has old and new versions of patched routines on its stack together.
2. A child starts on its parent's version.
3. Code is released only when the count of tasks using it is exactly zero, and no task runs it again.
   That goes for the old code after a patch, and for the new code after a reversal.
4. A task's mask says that it's safe exactly when no replaced routine is on its stack.
5. The completion time is when the last task left. If there's none, every holdout is named.
6. A nudge wakes only an interruptible sleeper that is holding things up.
7. If the report says "never", waiting longer wouldn't help, even if that let a late nudge or a late
   kill come.
8. Each start of a window gets the verdicts, times and holdouts that it gets alone with
   `--patch-at`. Trying one start never affects another.
9. No start is skipped, and none is worse than the one called worst. So a window exits with 0 only
   if the patch finishes from every start.
10. Only a named task that's holding up the patch when the kill comes is killed.
11. A killed task takes no more steps, and a block is never cut short.
12. No kill is hidden: each task that it takes is counted as killed or marked, and a window lists
    every start's kills.

## Other rules
### A scenario
- A scenario with no `replace` or no `task` is an error, so a forgotten file can't pass for success.
- Lines end with LF or CR LF. A comment that goes on past any other line break, such as a lone CR, is
  an error, so it can't hide the lines after it.
- A replacement's steps are all of its code. One that has none takes no time.
- A routine's own code can't lead back to it. A script can nest a routine inside itself.
- A script's top level may call any routine, even a helper that only a `replace` line names.
- A step's time has to be at least 1us.

### A rehearsal
- Only the replaced routines are "affected". Their callers and callees aren't. If a routine is
  inlined, the patch has to replace the routines that it's inlined into.
- A task is checked at the start, and at the instant its last replaced routine returns. A kernel
  that polls its tasks will finish later, by up to its polling period or more.
- At one instant, the tasks' steps come first, then a nudge and the steps that it sets off, then the
  kill, and then the start of a patch or a reversal, or the limit. So a patch at 0s finds each task
  in its first wait, and one that finishes just at the limit or at `--reverse-after` has finished.
- Nudges are timed from the start of the patch, and afresh from the start of a reversal. Each ends
  one sleep at most, and one that finds a task running or blocked is lost. No system call is
  restarted.

### A report
- The last tasks to leave are listed latest first. Ties among them, and all the holdouts, go by the
  order of their `task` or `fork` lines and then by fork time. Children that one line forks at one
  instant are in no set order.
- A child that switches, exits or dies at the instant it's forked is counted, but isn't listed.
- Times are from boot, apart from the lengths in the verdict and of a delay.
- A control character in a file's name is shown as U+FFFD.

### The kill
- A name stands for every task that has it, even if they come from several `fork` lines.
- It takes a child that's forked at its own instant, and none that's forked later.
- A task that's killed while it's blocked is counted and listed as killed when its block ends, even
  if its next step would have let it switch. A reversal doesn't save it.

### A window
- A stretch is a run of neighboring starts with one outcome, as long as it can be. The longest that
  finishes is the one with the most starts, and the earliest on a tie.
- "Holding up the patch" counts the starts at which a task was a holdout of the patch, reversed or
  not. A task goes by its name and its outermost replaced routine, and each such pair counts once
  for a start, even if it stands for children of several `fork` lines. "Holding up the reversal" is
  the same.
- In those two lists and in "Killed", the most starts come first, and then it goes by name and by
  any routine, in byte order. An empty list is left out.
