# Reviews

## 2027-01-07, at 5042f8c
No wrong verdict, count, time or exit code was found. There's one bug, of speed and memory.

### What was tried
- About 277,000 random scenarios through the built program, against an event-driven model written
  for this review. They mixed forks, nudges, kills, reversals, 55,000 windows, patches of more than
  64 routines, and times from 1us to days. The reports matched, apart from four that listed children
  forked at one instant in another order. The "Not rehearsed" line wasn't compared.
- Odd times, options and names, line endings, a byte order mark, bad UTF-8, the same file twice, a
  link, a pipe, a report fed back in, and a full disk.
- Every time option at its largest together, a million starts, 500,000 replacements, loops nested
  2,000 deep, and servers that fork millions of times.

### Bug: minutes or gigabytes go on forks that can't change the report
Times are for a release build. This server forks a session each second, which leaves the replaced
routine at once and then runs ten commands a second for ten minutes:

    routine accept
    replace accept
    task sshd
      call accept
        repeat forever
          block 1s
          fork session
            unwind
            repeat 6000
              run 100ms
              fork command
                run 1ms

- **Input:** that file, with `--window 1h`.
- **Right answer:** the report in a few seconds. The commands never enter a replaced routine. Without
  the last two lines the same report, byte for byte, takes 0.2s, and running all of the hour's forks
  takes 1s (`--patch-at 1h`). README.md warns of scenarios with billions of forks, but this one has
  about 20 million from boot to the last start's limit.
- **What it did:** gave the right report after 123s.

It also happens with forks that would only come after the patch has finished:

    routine mount
    replace mount
    task init
      call mount
        block 10m
        fork server
          unwind
          repeat forever
            run 100us
            fork request
              run 1ms

- **Input:** that file, with `--limit 1h --window 10m`.
- **Right answer:** at once, since from every start the patch ends before the first request. With the
  server forked just after `mount` returns, it takes under 0.01s.
- **What it did:** gave the right report after 74s.
- **Without a window:** change `block 10m` to `block 1h`, and `run 1ms` to `sleep 1h`. `--limit 1h`
  takes under 0.01s and at most 13 MB, and `--limit 2h` takes 6s and 3.6 GB for the same report.
  README.md says that "a longer limit adds no work to a patch that finishes early".

### For the owner to decide
README.md or NOTES.md allows each of these, but each could hurt a user. Every scenario begins with
`routine read` and `replace read`, and a `/` stands for the next line.

1. **A report can say "0 killed" of a kill that costs a job.** Take `task backup / call read / block
   20s / run 1h`, with `--kill backup --kill-after 5s --reverse-after 10s`. The backup is killed at 5s
   and dies at 20s. The report shows "0 killed", an ordinary holdout and a reversal that finishes,
   so the office would think that the backup survived. Should such a holdout be marked?
2. **The default step can miss every bad instant.** Take a task that repeats `sleep 100ms / call read
   / block 900ms` forever, with `--limit 50ms`. It holds up the patch from 85% of all instants, but
   `--window 1h` says "finishes from 3,601 of 3,601 starts", and exits with 0. The report doesn't
   give the step, or say that instants between the steps weren't tried.
3. **The end of a window may not be tried.** With `task t / sleep 59m / call read / block forever`,
   `--window 1h --step 7m` stops at 56m and exits with 0. From 59m on, the patch never finishes.
4. **Times in a scenario are rounded down without a warning.** `repeat 1000000 / block 1900ns` inside
   `call read` "finishes in 1s", where it would take 1.9s. An option refuses such a time.
5. **A patch that was hardly rehearsed passes without a warning,** as the owner has already decided.
   `task t / sleep forever / call read / block forever` finishes in 0s, and so does a scenario whose
   replacement is `block forever`, if no task is inside `read` at the start.

## 2027-01-07, a second review, at acc4faf
Again no wrong verdict, count, time or exit code was found. There are two more bugs of speed, both
in windows. The code hasn't changed since the review above, so its bug is still open.

### What was tried
- About 104,000 random scenarios through the built program, checked in ways that the first review
  didn't list. Each of these held:
  - The "Not rehearsed" line names the routines that a separate search of the calls finds.
  - Shuffling the sections across two files changes only the order of lists, and the places cited.
  - A longer limit never takes back a "never" (13,000 of them), or changes a run that finished.
  - A window ends with the report that its worst start gives alone (20,000 windows).
  - `stet build` and `stet release` give programs that print the same bytes.
- About 209,000 damaged copies of those, cut short, or with lines lost, repeated, reindented or given
  a stray byte. Each gave a report, or exit 2 and none. None panicked or hung.
- The demo's tasks cut at every byte, repeated options, names with `,`, `/` or a leading `-`, a
  folder as a file, and both sides of the cap on starts.
- Late windows, and windows with a reversal, on the demo with one ordinary task added.

Times below are for a release build, run in demo/.

### Bug 1: a late window costs minutes if tasks have built up since boot
In leak.txt, a monitor's probes hang, outside any routine:

    task monitor
      repeat forever
        sleep 1m
        fork probe
          block forever

- **Input:** `kernel.txt tasks.txt read-fix.txt leak.txt --window 8h --patch-at 180d`.
- **Right answer:** the report in under a second. NOTES.md says, as the window's ticket asked, that "a
  late window costs about what it costs near boot, plus a late rehearsal or two". This window takes
  0.09s near boot, and one rehearsal at 180d takes 0.10s. No probe ever wakes or holds up the patch.
- **What it did:** gave its report after 146s. README.md does say that each start takes time for
  every living task, but the rule in NOTES.md makes no such exception.

### Bug 2: a window with a reversal costs minutes for a server that the patch doesn't touch
In web.txt, a server forks 1,000 short requests a second, and calls no routine:

    task web
      repeat forever
        run 1ms
        fork request
          run 5ms

- **Input:** `kernel.txt tasks.txt journal-fix.txt web.txt --window 4h --reverse-after 5m`.
- **Right answer:** the report in a second or two. The server can only change the counts in the worst
  start's report. The window takes 0.04s without web.txt, and 0.5s without `--reverse-after`. Its last
  start alone takes 0.5s, reversal included. There are about 15 million forks in all, and not the
  billions that README.md warns of.
- **What it did:** gave its report after 140s. This is like the first review's bug, but it needs a
  reversal, and no fork comes from a replaced routine.

### For the owner to decide
1. **A window can hide that nearly every start kills the job.** With `routine read / replace read`,
   take `task db / call read / block 40s` and `task backup / sleep 1m / call read / run 2h`.
   `--window 1h --kill backup --kill-after 30s` says "finishes from 3,601 of 3,601 starts" and
   "0 killed", and never names the backup. Yet 3,541 of those starts finish only by killing it. The
   count is the worst start's alone. Should the summary say at how many starts each task is killed?
2. **A file that's cut short can turn "never" into a pass.** The demo's journal fix will never
   finish. With just the first 34 of tasks.txt's 40 lines, it "finishes in 0s" and exits with 0,
   without even a "Not rehearsed" line. Nothing marks the end of a file.
3. **An endless loop is refused if it takes no time on either version, and the error doesn't say
   which.** Take `routine read / sleep 1s`, an empty `replace read`, and `task t / repeat forever /
   call read`. It's told that it "repeats forever in no time", with no hint that the replacement is
   why. A helper that only the new code calls is refused for what it would do on the old code, too.
