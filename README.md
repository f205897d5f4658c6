# Live Patch Rehearsal

`rehearse` says whether a live kernel patch will finish, before anyone applies it. It runs your
scripted tasks on a simulated kernel, and moves each to the patched routines as soon as none of them
is on its stack. The report gives the completion time, the last tasks to switch, and the stacks of
any holdouts.

Build it with `stet release -o out/rehearse`, and try the demo:

    $ cd demo
    $ ../out/rehearse kernel.txt tasks.txt journal-fix.txt
    The patch will never finish: after 600s it's held up by 1 task, and 1 will never switch.

    Patching, from 0s to 600s
            4 on the old code at the start
            0 forked on it
            3 switched at once
            0 switched later
            0 exited without switching
            1 still on the old code, so it's kept
      Nudges cut short 40 sleeps.

      Holdouts, with * on replaced routines
        journal: blocked until 600.04s (tasks.txt:40), will never switch
            io_schedule
            commit_transaction
          * kjournald (old)
            kthread

The first of these finishes in 22 seconds, and the second is reversed:

    $ ../out/rehearse kernel.txt tasks.txt read-fix.txt --patch-at 30s
    $ ../out/rehearse kernel.txt tasks.txt read-fix.txt journal-fix.txt --reverse-after 45s

| Option | Meaning | Default |
|-|-|-|
| `--patch-at TIME` | How long the kernel runs before the patch | 0s |
| `--window TIME` | Try each start from `--patch-at` to this much later | one start |
| `--step TIME` | The time between a window's starts, which is at least 1us. It needs `--window` | 1s |
| `--limit TIME` | How long to wait for the patch, and then for its reversal | 10m |
| `--nudge-every TIME` | How often to wake the sleepers that hold it up. 0s turns that off | 15s |
| `--reverse-after TIME` | Reverse the patch if it hasn't finished in this time, which is at most the limit | never |
| `--kill NAME` | Kill the tasks with this name if they hold up the patch. It may be repeated, and needs `--kill-after` | nobody |
| `--kill-after TIME` | How long after the patch starts to kill them, which is at least 1us. It needs `--kill` | never |
| `--slowest N` | How many of the last tasks to switch to list | 10 |

It exits with 0 if the patch finishes, 1 if it or its reversal is held up, 2 for an error, and 3 if
it was reversed.

## Rehearsing a change window
A verdict is for one starting instant, and the read fix takes 15s from 0s, but 32s from 20s. If you
can't choose the instant, rehearse the whole window:

    $ ../out/rehearse kernel.txt tasks.txt read-fix.txt --window 1m --step 5s --limit 30s
    The patch finishes from 10 of 13 starts.
    The longest stretch that finishes is 0s to 15s.
    The worst start is 20s.

    Starts
        0s to 15s: finishes in 15s at most
        20s: held up
        25s to 35s: finishes in 27.000004s at most
        40s: held up
        45s to 55s: finishes in 27.000004s at most
        60s: held up

    Holding up the patch
        cron/backup in vfs_read: 3 starts

    With --patch-at 20s
    The patch hasn't finished after 30s: it's held up by 1 task.
    ...

The starts are `--patch-at` and each step after it, up to and including `--patch-at` plus the
window. There can be 1,000,000 at most. Each is rehearsed with all the other options.

**Instants between the steps aren't tried.** Above, "25s to 35s" stands for just three starts, and
"20s: held up" doesn't show that the patch is held up from 21s too. A smaller step misses less.

| Outcome, from best to worst | Meaning | Of these, the worst has |
|-|-|-|
| `finishes` | The patch finishes | the longest patch |
| `reversed` | It doesn't, and its reversal does | the longest reversal |
| `held up` | Any other start that isn't stuck | the most holdouts in its last verdict |
| `stuck` | The last verdict, which is the reversal's if there's one, says "never" | the same |

The earliest start wins a tie. The output ends with the worst start's usual report, and the exit
code is that start's.

## Killing an expendable task
If a job may be killed when it delays a patch, see whether that would be enough. Here it doesn't
hurry the backup, which is blocked:

    $ ../out/rehearse kernel.txt tasks.txt read-fix.txt --patch-at 20s \
        --kill cron/backup --kill card-gateway --kill-after 5s
    The patch finishes in 32.000004s.

    Patching, from 20s to 52.000004s
            5 on the old code at the start
            0 forked on it
            2 switched at once
            1 switched later
            0 exited without switching
            2 killed
            0 still on the old code, so it's released

      Last to leave the old code
        cron/backup (forked at 20s): killed at 52.000004s
            longest delay: blocked for 32s in rpc_wait (tasks.txt:30)
        card-gateway: killed at 25s
            longest delay: asleep for 5s in sk_wait_data (tasks.txt:16)
    ...

A name is as the report gives it, without a fork time. One that no `task` or `fork` line gives is an
error.

The kill comes once, and takes each task with one of the names that's still on the old code. A
running or sleeping task dies at once. A blocked one dies when its block ends, and holds up the
patch until then. Children aren't killed with their parent. `killed` counts those that died before
the patch ended, and a patch that finishes thanks to a kill exits with 0. One that has yet to die is
marked among the holdouts:

    cron/backup (forked at 20s): blocked until 52.000004s (tasks.txt:30), killed but not yet dead

At one instant, the kill comes after a nudge and the steps that it sets off, and before a reversal or
the limit. If `--kill-after` is longer than `--limit` or `--reverse-after`, nobody is killed, but
the report doesn't say "never" of a task that the kill would have ended. A reversal has no kill of
its own.

In a window, the time counts from each start. The worst start may kill nobody, so a list above its
report gives the number of starts at which the kill took a task of each name, whether or not it died
in time, and whatever the outcome. With `--window 1m --step 5s`, the run above has:

    Killed
        card-gateway: 13 starts
        cron/backup: 13 starts

## Writing a scenario
Sections can be in one file or several, in any order. Indent with spaces. `#` begins a comment.

    routine vfs_read calls nfs_read pipe_read   # The call graph. Leaves need no line of their own.
      run 4us                                   # Its own code, if any, which runs on each call.

    replace vfs_read calls check_bounds         # The new code, and any calls that it adds.
      call check_bounds
      run 5us

    task backup                                 # Starts at time 0, and exits after its last step.
      repeat forever
        call vfs_read
          call nfs_read
            block 2s

A replaced routine has to be named on a `routine` line, as the routine or after `calls`. Its
replacement may call new helpers.

| Step | What it does |
|-|-|
| `call NAME` | Enters a routine, runs its own code and then the steps under this one, and returns. From inside a routine, the call has to be in the graph. |
| `run TIME` | Computes. A time is like `50us`, `1.5s` or `2h`, or `forever`. No other step takes time. |
| `sleep TIME` | Sleeps interruptibly. A nudge ends the sleep, and the task goes on to its next step. |
| `block TIME` | Sleeps uninterruptibly. |
| `repeat COUNT` | Repeats the steps under it. The count may be `forever`, if those take time. |
| `fork NAME` | In a task's script, starts a child with a copy of the stack. It runs the steps under this one, and exits. |
| `unwind` | Directly under `fork`, returns from all the routines that the child inherited. |

Tasks don't wait for locks or for a processor, so a rehearsal is only as true as its scripts.

## What's proved
These hold for a patch and for its reversal, in every rehearsal that runs to its end.

The proofs cover the simulated kernel, and not what goes into it or comes out. So these jobs are
only tested, whichever rule depends on them:

- Reading the files, and passing on the options, such as the limit and whom to kill.
- Following the scripts: which step a task takes next, and when.
- Printing the results, including the word "never", and the exit code when there's no window.

### Switching
- No task has old and new versions of patched routines on its stack together. Entering a replaced
  routine picks the code for the task's own version. Running that code is only tested.
- A task's mask says that it's safe exactly when no replaced routine is on its stack, and it never
  switches otherwise. That it switches at its first chance is only tested.
- The kernel boots with one task for each `task`, and makes one child for each fork that's taken. A
  child starts with its parent's version and stack. That the right task is taken as its parent is
  only tested.
- The count for the outgoing version is the number of tasks on it. A task is only dropped once it
  has exited or died of the kill, and only set aside once it has switched for good. Code is released
  only when its count is zero, and no task is on that version afterward.

### The verdict
- A patch or a reversal finishes exactly when it has no holdouts. Every task that's left on the
  outgoing code is a holdout, and is still in a replaced routine when time runs out.
- The completion time is the last instant at which any task, including a child, took a step or died
  on the outgoing code, or the start if that's later. It's never past the time allowed.
- The tasks at the start and those forked add up to those that switched, exited, were killed or held
  out. That a task which left is in the right one of those counts is only tested.
- A reversal is tried exactly when it was asked for and the old code hasn't been released.
- A holdout is judged never to switch exactly when it's already in an endless wait or loop inside a
  replaced routine. `sleep forever` isn't endless while nudges are on. Only `block forever` is
  endless for a killed task, or for a named one if the patch's time ran out before the kill.
- However much longer such a holdout ran, it wouldn't switch or exit. That relies on the first check
  under "Checked at run time".
- The list of the last to leave keeps the latest of the tasks that it's given, in order. That it's
  given the right tasks, with the right times and delays, is only tested.

### Nudges and the kill
- A nudge only wakes an interruptible sleeper that is holding things up, and can only shorten its
  sleep. That each such sleeper gets every nudge, on time, is only tested.
- Only a named task that's holding up the patch when the kill comes is killed. The kill comes on
  time, and never after the limit or in a reversal. That it takes every such task is only tested.
- A killed task takes no more steps, and doesn't switch. If it's blocked it dies just when its block
  ends, and otherwise at the kill.
- A rehearsal notes the `task` or `fork` line of every task that it kills, whether or not it dies in
  time. Making a window's list from those is only tested, as are the count and the marks.

### Windows
- A window rehearses each of its starts once, in order, with the same other settings, and all of the
  above holds for each. Those rehearsals leave out the tasks that can't hold anything up. Choosing
  them is only tested, as is that a start gets the same results as it does alone.
- The start that's called worst is one of those, and none is worse, or as bad and earlier. The
  stretches, the counts and the worst start's own report are only tested.
- A window that prints its report exits with 0 exactly when the patch finished in every one of those
  rehearsals. That says nothing of the instants between the starts.

## Checked at run time
The command stops with a panic, and gives no verdict, if one of these fails.

- No task leaves a loop by returning, unwinding or exiting.
- Each return has a call, and only a task that has yet to move is switched.
- No reversal starts after a task has been set aside.
- Arithmetic doesn't overflow, and indexes are in range.

## What's only tested
Whole reports are compared with those of a plain model, which moves all the tasks a microsecond at a
time, on 10,000 random scenarios. That covers following the scripts (when each task calls, returns,
forks and exits), skipping loops, who is nudged and when, and every verdict, time, total, line
number and stack, in order. Another 150 runs go through the command itself, with its options and
exit codes. The model also runs on past the limit, to see that a task that "will never switch"
doesn't.

Windows are compared with the same model, run from boot for each start alone, on 2,000 random
scenarios, and on about 100 more through the command. Another 4,000 starts have their whole reports
compared, each from a kernel that was run on from an earlier start.

All of those comparisons are made again with a random kill, on as many scenarios.

The model's scenarios have four routines, and last well under a millisecond. Long times, large
scenarios, several files and the refusal of bad input are tested by examples.

Random scenarios also test that:

- Each kill is counted or marked in a report, and listed in a window.
- A longer limit adds no work to a patch that finishes early.
- The tasks that a window leaves out change nothing in it, and cost no time at its starts.
- Code which takes no time isn't followed.
- No line is lost to a comment or a line ending, and only a routine of the graph can be replaced.

## Speed
The safety check compares one 64-bit mask with zero, a loop's identical passes are skipped in one
jump, and so is a routine's code if it takes no time. Rehearsing 100,000 busy tasks in a graph of
50,000 routines takes about a quarter of a second, and following six million forks takes under a
second.

Each fork and each nudge is followed singly, and so is each call that takes time, outside a loop's
skipped passes. A scenario with billions of those takes minutes or more. Each living task needs
100 bytes or more, and nothing limits how many a scenario forks.

A task that has switched is only followed further if the patch is reversed, since the reversal has
to count it and its children. So a longer limit adds no work to a patch that finishes early. With
`--reverse-after`, knowing that in advance means following the tasks that hold up the patch twice,
if one of them has a `fork`.

A window runs one unpatched kernel on from start to start, and rehearses a copy at each. That kernel
leaves out a task if its script has no more to do with a replaced routine, or if it waits outside
one until the last start and its reversal have begun. Such tasks only matter to the counts in the
worst start's report, which is rehearsed from boot. So a late window costs about what it costs near
boot, plus a late rehearsal or two. A million starts of the demo's read fix take half a second.
Memory doesn't grow with the starts, beyond the lines printed.

What's still slow is a window with many tasks that enter a replaced routine, or fork children that
do. Until it's past the last call or loop that does so, each one that's alive takes time at every
start, or about 20ms for 100,000. Each start also follows their forks again, while they hold up the
patch, and up to the reversal if there is one.
