# Live Patch Rehearsal

`rehearse` tells a change office whether a live kernel patch will finish, before anyone applies it.
You give it a *scenario*, which describes the kernel's routines, the ones that the patch replaces,
and a script for each task. It runs the tasks on a simulated kernel, and *switches* each to the new
code as soon as no replaced routine is on its stack. The patch finishes when no task is left on the
old code, which is then released.

A task that's still inside a replaced routine holds the patch up. If it's in an interruptible sleep,
the kernel wakes it early, which is called a *nudge*. A task that's still on the old code when time
runs out is a *holdout*. A patch that takes too long can be *reversed*, which moves the tasks back
in the same way, and can have holdouts of its own.

A rehearsal can pass where the real patch wouldn't, so read
[Before you approve a patch](#before-you-approve-a-patch).

## Rehearsing a patch
From the top of this project, build the command and try it on the demo:

    $ stet release -o out/rehearse
    $ cd demo
    $ ../out/rehearse kernel.txt tasks.txt journal-fix.txt
    The patch will never finish: after 600s it's held up by 1 task, and 1 will never switch.

    Patching, from 0s to 600s
            4 on the old code at the start
            0 forked on it
            3 switched at once
            0 switched later
            0 exited without switching
            1 still on the old code, so it's kept
      Nudges cut short 40 sleeps.

      Holdouts, with * on replaced routines
        journal: blocked until 600.04s (tasks.txt:40), will never switch
            io_schedule
            commit_transaction
          * kjournald (old)
            kthread

The report gives the verdict, counts the tasks, and shows each holdout's stack. Here the patch
replaces the routine that holds the journal's main loop, so that task can never leave it. If other
tasks had been slow to switch, the report would list the last of them too.

The demo has another patch, read-fix.txt. The first of these commands shows it finishing in 22
seconds. The second applies both patches, and reverses them after 45 seconds.

    $ ../out/rehearse kernel.txt tasks.txt read-fix.txt --patch-at 30s
    $ ../out/rehearse kernel.txt tasks.txt read-fix.txt journal-fix.txt --reverse-after 45s

| Option | Meaning | Default |
|-|-|-|
| `--patch-at TIME` | How long the kernel runs before the patch | 0s |
| `--window TIME` | Try each start from `--patch-at` to this much later | one start |
| `--step TIME` | The time between a window's starts, which is at least 1us. It needs `--window` | 1s |
| `--limit TIME` | How long to wait for the patch, and then for its reversal | 10m |
| `--nudge-every TIME` | How often to wake the sleepers that hold it up. 0s turns that off | 15s |
| `--reverse-after TIME` | Reverse the patch if it hasn't finished in this time, which is at most the limit | never |
| `--kill NAME` | Kill the tasks with this name if they hold up the patch. It may be repeated, and needs `--kill-after` | nobody |
| `--kill-after TIME` | How long after the patch starts to kill them, which is at least 1us. It needs `--kill` | never |
| `--slowest N` | How many of the last tasks to switch to list | 10 |

It exits with 0 if the patch finishes, 1 if it or its reversal is held up, 2 for an error, and 3 if
it was reversed.

### When the report says "never"
A holdout is *stuck* if it's already in an endless wait or loop inside a replaced routine. The
report then says that it will never switch, and that the patch or the reversal will never finish.
There are two exceptions, where waiting longer could help:

- While nudges are on, `sleep forever` isn't endless, even if the next nudge comes after the limit.
- Only `block forever` is endless for a task that has been killed, or for one that `--kill` names if
  the patch's time ran out before the kill came.

If there are holdouts but none is stuck, the verdict is "hasn't finished".

## Rehearsing a change window
A verdict is for one starting instant, and the read fix takes 15s from 0s, but 32s from 20s. If you
can't choose the instant, rehearse the whole window:

    $ ../out/rehearse kernel.txt tasks.txt read-fix.txt --window 1m --step 5s --limit 30s
    The patch finishes from 10 of 13 starts.
    The longest stretch that finishes is 0s to 15s.
    The worst start is 20s.

    Starts
        0s to 15s: finishes in 15s at most
        20s: held up
        25s to 35s: finishes in 27.000004s at most
        40s: held up
        45s to 55s: finishes in 27.000004s at most
        60s: held up

    Holding up the patch
        cron/backup in vfs_read: 3 starts

    With --patch-at 20s
    The patch hasn't finished after 30s: it's held up by 1 task.
    ...

The starts are `--patch-at` and each step after it, up to and including `--patch-at` plus the
window. There can be 1,000,000 at most. Each is rehearsed with all the other options, and has one of
these outcomes:

| Outcome, from best to worst | Meaning | Of these, the worst has |
|-|-|-|
| `finishes` | The patch finishes | the longest patch |
| `reversed` | It doesn't, and its reversal does | the longest reversal |
| `held up` | Any other start that isn't stuck | the most holdouts in its last verdict |
| `stuck` | The last verdict, which is the reversal's if there's one, says "never" | the most holdouts in its last verdict |

The earliest start wins a tie. The output ends with the worst start's usual report, and the exit
code is that start's.

## Killing an expendable task
If a job may be killed when it delays a patch, see whether that would be enough. Here it doesn't
hurry the backup, which is blocked:

    $ ../out/rehearse kernel.txt tasks.txt read-fix.txt --patch-at 20s \
        --kill cron/backup --kill card-gateway --kill-after 5s
    The patch finishes in 32.000004s.

    Patching, from 20s to 52.000004s
            5 on the old code at the start
            0 forked on it
            2 switched at once
            1 switched later
            0 exited without switching
            2 killed
            0 still on the old code, so it's released

      Last to leave the old code
        cron/backup (forked at 20s): killed at 52.000004s
            longest delay: blocked for 32s in rpc_wait (tasks.txt:30)
        card-gateway: killed at 25s
            longest delay: asleep for 5s in sk_wait_data (tasks.txt:16)
    ...

A name is as the report gives it, without a fork time. One that no `task` or `fork` line gives is an
error.

The kill comes once, and takes each task with one of the names that's still on the old code. A
running or sleeping task dies at once. A blocked one dies when its block ends, and holds up the
patch until then. Children aren't killed with their parent. `killed` counts those that died before
the patch ended, and a patch that finishes thanks to a kill exits with 0. One that has yet to die is
marked among the holdouts:

    cron/backup (forked at 20s): blocked until 52.000004s (tasks.txt:30), killed but not yet dead

At one instant, the kill comes after a nudge and the steps that it sets off, and before a reversal or
the limit. If `--kill-after` is longer than `--limit` or `--reverse-after`, nobody is killed. A
reversal has no kill of its own.

In a window, the time counts from each start. The worst start may kill nobody, so a list above its
report gives the number of starts at which the kill took a task of each name, whether or not it died
in time, and whatever the outcome. With `--window 1m --step 5s`, the run above has:

    Killed
        card-gateway: 13 starts
        cron/backup: 13 starts

## Writing a scenario
A scenario has three kinds of section, which can be in one file or several, in any order. Indent
with spaces. A `#` begins a comment.

    routine vfs_read calls nfs_read pipe_read   # The call graph. Leaves need no line of their own.
      run 4us                                   # Its own code, if any, which runs on each call.

    replace vfs_read calls check_bounds         # The new code, and any calls that it adds.
      call check_bounds
      run 5us

    task backup                                 # Starts at time 0, and exits after its last step.
      repeat forever
        call vfs_read
          call nfs_read
            block 2s

A replaced routine has to be named on a `routine` line, as the routine or after `calls`. Its
replacement may call new helpers.

| Step | What it does |
|-|-|
| `call NAME` | Enters a routine, runs its own code and then the steps under this one, and returns. From inside a routine, the call has to be in the graph. |
| `run TIME` | Computes. |
| `sleep TIME` | Sleeps interruptibly. A nudge ends the sleep, and the task goes on to its next step. |
| `block TIME` | Sleeps uninterruptibly. |
| `repeat COUNT` | Repeats the steps under it. The count may be `forever`, but then the loop has to take time on both versions, the old code and the new. |
| `fork NAME` | In a task's script, starts a child with a copy of the stack. It runs the steps under this one, and exits. |
| `unwind` | Directly under `fork`, returns from all the routines that the child inherited. |

A time is written like `50us`, `1.5s` or `2h`, or is `forever`. Only `run`, `sleep` and `block` take
time themselves.

## Before you approve a patch
These limits could mislead you. Apart from the "Not rehearsed" line, the report warns of none.

- **A window can miss every bad instant between its steps.** In the example above, "25s to 35s"
  stands for just three starts, and "20s: held up" doesn't show that the patch is held up from 21s
  too. A task that repeats in time with the step can be missed at every start. A smaller step misses
  less.
- **A window's end is only tried if a step lands on it.** With `--window 1h --step 7m`, the last
  start is at 56 minutes.
- **A patch that was hardly rehearsed can pass.** A line that begins "Not rehearsed" lists the
  replaced routines that no script or old code leads to, but it doesn't change the exit code. A
  routine isn't listed if there's a call to it that's never reached, as after `sleep forever`.
- **A file that was cut short can pass,** even if it's empty, since nothing marks a file's end. With
  just the first 34 lines of the demo's tasks.txt, the journal fix finishes in 0s.
- **The absence of "never" promises nothing.** A holdout that's bound to reach `block forever`, but
  only after the limit, gets "hasn't finished".
- **A scenario's times are rounded down to the microsecond.** A million passes of `block 1900ns`
  take 1s in a rehearsal, and not 1.9s.
- **There are no locks, and no queue for a processor.** Tasks only affect each other by forking, so
  a rehearsal has no waits but those that you write in its scripts.

## What's proved
Stet's prover has checked these rules for every scenario. They hold for a patch and for its
reversal, in every rehearsal that runs to its end. They're about the simulated kernel, and not about
reading the files or printing the report.

### Switching
- No task has old and new versions of patched routines on its stack together. Entering a replaced
  routine picks the code for the task's own version.
- Each task has a small mask for the safety check. It says that the task is safe exactly when no
  replaced routine is on its stack, and the task never switches otherwise.
- The kernel boots with one task for each `task`, and makes one child for each fork that's taken. A
  child starts with its parent's version and stack.
- The count for the outgoing version is the number of tasks on it. A task is only dropped from the
  kernel once it has exited, died of the kill or switched. Code is released only when its count is
  zero, and no task is on that version afterward.

### The verdict
- A patch or a reversal finishes exactly when it has no holdouts. Every task that's left on the
  outgoing code is a holdout, and is still in a replaced routine when time runs out.
- The completion time is the last instant at which any task, including a child, took a step or died
  on the outgoing code, or the start if that's later. It's never past the time allowed.
- The tasks at the start and those forked add up to those that switched, exited, were killed or held
  out.
- A reversal is tried exactly when it was asked for and the old code hasn't been released.
- A holdout is judged to be stuck exactly as [described above](#when-the-report-says-never). However
  much longer a stuck holdout ran, it wouldn't switch or exit, given the first check under
  [Checked at run time](#checked-at-run-time).
- The list of the last tasks to leave keeps the latest of those that it's given, in order.

### Nudges and the kill
- A nudge only wakes an interruptible sleeper that is holding things up, and can only shorten its
  sleep.
- Only a named task that's holding up the patch when the kill comes is killed. The kill comes on
  time, and never after the limit or in a reversal.
- A killed task takes no more steps, and doesn't switch. If it's blocked it dies just when its block
  ends, and otherwise at the kill.
- A rehearsal notes the `task` or `fork` line of every task that it kills, whether or not it dies in
  time.

### Windows
- A window rehearses each of its starts once, in order, with the same other settings. Those
  rehearsals leave some tasks out, for speed, and all of the above holds for the tasks that remain.
- The start that's called worst is one of those, and none is worse, or as bad and earlier.
- The exit code that's chosen for a window is 0 exactly when the patch finished in every one of
  those rehearsals.

## What's only tested
No proof covers these jobs, even where a proved rule depends on them.

- **Reading and printing.** Tests check that the files are read correctly, and that the options,
  such as the limit and whom to kill, are passed on. They check all that's printed, including the
  word "never", and the code that the command exits with.
- **Following the scripts.** Tests check which step a task takes next and when, that it runs the
  code that was picked for it, and that the right task is taken as a child's parent.
- **Acting on time.** Tests check that a task switches at its first chance, that each sleeper which
  holds things up gets every nudge on time, and that the kill takes every task that it should.
- **Counting and listing.** Tests check that a task which left is in the right count, and that a
  killed holdout is marked. They check that the list of the last to leave is given the right tasks,
  times and delays.
- **Summing up a window.** Tests check the choice of tasks to leave out, and that each start gets
  the same results as it does alone. They check the stretches, the counts, the lists of holdouts and
  kills, and the worst start's own report.

### How they're tested
Whole reports are compared with those of a plain model, which moves all the tasks a microsecond at a
time, on 10,000 random scenarios. That covers every verdict, time, total, line number and stack, in
order. Another 150 runs go through the command itself, with its options and exit codes. The model
also runs on past the limit, to see that a stuck task doesn't switch.

Windows are compared with the same model, run from boot for each start alone, on 2,000 random
scenarios, and on about 100 more through the command. Another 4,000 starts have their whole reports
compared, each from a kernel that was run on from an earlier start.

All of those comparisons are made again with a random kill, on as many scenarios.

The model's scenarios have four routines, and last well under a millisecond. Long times, large
scenarios, several files and the refusal of bad input are tested by examples.

Random scenarios also test that:

- Each kill is counted or marked in a report, and listed in a window.
- A longer limit adds no work to a patch that finishes early.
- The tasks that a window leaves out change nothing in it, and cost no time at its starts.
- Code which takes no time isn't followed.
- No line is lost to a comment or a line ending, and only a routine of the graph can be replaced.

## Checked at run time
These rules aren't proved, but are checked on every run. If one fails, the command stops with a
panic, and gives no verdict.

- No task leaves a loop by returning, unwinding or exiting.
- Each return has a call, and only a task that has yet to move is switched.
- No reversal starts once a task has been dropped from the kernel for having switched.
- Arithmetic doesn't overflow, and indexes are in range.

## Speed
The safety check compares one 64-bit mask with zero, a loop's identical passes are skipped in one
jump, and so is a routine's code if it takes no time. Rehearsing 100,000 busy tasks in a graph of
50,000 routines takes about a quarter of a second, and following six million forks takes under a
second.

Each fork and each nudge is followed singly, and so is each call that takes time, outside a loop's
skipped passes. There's no cap on those, and a scenario with billions of them takes minutes or more.
Each living task needs 100 bytes or more, and nothing limits how many a scenario forks.

A task that has switched is only followed further if the patch is reversed, since the reversal has
to count it and its children. So a longer limit adds no work to a patch that finishes early. With
`--reverse-after`, knowing that in advance means following the tasks that hold up the patch twice,
if one of them has a `fork`.

A window runs one unpatched kernel on from start to start, and rehearses a copy at each. That kernel
leaves out a task if its script has no more to do with a replaced routine, or if it waits outside
one until the last start and its reversal have begun. Such tasks only matter to the counts in the
worst start's report, which is rehearsed from boot. So a late window costs about what it costs near
boot, plus a late rehearsal or two. A million starts of the demo's read fix take half a second.
Memory doesn't grow with the starts, beyond the lines printed.

What's still slow is a window with many tasks that enter a replaced routine, or fork children that
do. Until it's past the last call or loop that does so, each one that's alive takes time at every
start, or about 20ms for 100,000. Each start also follows their forks again, while they hold up the
patch, and up to the reversal if there is one.

## Working on the code
[NOTES.md](NOTES.md) has the rules that must always hold, and the finer ones that this page leaves
out. A change has to pass `stet prove --thorough`, and then `stet test --thorough --scripts`.

| To find | Look in src/ at |
|-|-|
| The options, and what they ask for | `main`, `plan` |
| Reading and checking a scenario | `compile`, `progress`, `program` |
| The simulated kernel | `kernel`, `task`, `stack`, `nudge` |
| A patch and its reversal, from one start | `rehearsal`, `scheduler` |
| The results of one start | `outcome`, `slowest`, `ending` |
| A window | `window`, `bystanders`, `start_counts` |
| The words of a report | `report` |
| The random scenarios, and the model | `worlds.tests`, `model*.tests` |
| Tests of the whole command, by subject | `command/` |

The scripts in test/ run the built command, mostly to try large scenarios and check its speed.
