// The kill, from one start and then in a window.
import server/scenarios { CommandResult }
import ./tool { rehearse, run_scenario, with_tool }

test "a running task is killed, and the patch finishes" with scenarios {
  scenario = """
    routine read
    replace read
    task backup
      call read
        run 1h
    task ledger
      call read
        block 2s
    """
  expect run_scenario(scenario, "--kill backup --kill-after 30s") == CommandResult {
    stdout: """
      The patch finishes in 30s.

      Patching, from 0s to 30s
              2 on the old code at the start
              0 forked on it
              0 switched at once
              1 switched later
              0 exited without switching
              1 killed
              0 still on the old code, so it's released

        Last to leave the old code
          backup: killed at 30s
              longest delay: running for 30s in read (s.txt:5)
          ledger: switched at 2s
              longest delay: blocked for 2s in read (s.txt:8)

      """,
  }
}

test "a killed child holds up the patch until its block ends" with scenarios {
  scenario = """
    routine read
    replace read
    task cron
      sleep 20s
      fork backup
        call read
          block 32s
          run 1h
      sleep 1h
    """
  options = "--patch-at 25s --kill cron/backup --kill-after 10s"
  expect run_scenario(scenario, options) == CommandResult {
    stdout: """
      The patch finishes in 27s.

      Patching, from 25s to 52s
              2 on the old code at the start
              0 forked on it
              1 switched at once
              0 switched later
              0 exited without switching
              1 killed
              0 still on the old code, so it's released

        Last to leave the old code
          cron/backup (forked at 20s): killed at 52s
              longest delay: blocked for 27s in read (s.txt:7)

      """,
  }
}

test "a task that switches at the instant of the kill isn't killed" with scenarios {
  scenario = """
    routine read
    replace read
    task exact
      call read
        run 30s
    task napper
      call read
        sleep 1h
        sleep 1h
    task poller
      call read
        run 1s
        repeat 3
          sleep 1h
    """
  options = "--kill exact --kill napper --kill poller --kill-after 30s"
  expect run_scenario(scenario, options) == CommandResult {
    stdout: """
      The patch finishes in 30s.

      Patching, from 0s to 30s
              3 on the old code at the start
              0 forked on it
              0 switched at once
              2 switched later
              0 exited without switching
              1 killed
              0 still on the old code, so it's released
        Nudges cut short 4 sleeps.

        Last to leave the old code
          exact: switched at 30s
              longest delay: running for 30s in read (s.txt:5)
          napper: switched at 30s, after 2 nudges
              longest delay: asleep for 15s in read (s.txt:8)
          poller: killed at 30s, after 2 nudges
              longest delay: asleep for 15s in read (s.txt:14)

      """,
  }
}

test "a kill at the limit leaves a killed task's children, and a blocked task" with scenarios {
  scenario = """
    routine read
    replace read
    task server
      call read
        repeat 10
          fork worker
            run 18s
          run 8s
    task mount
      call read
        block 5m
    """
  options = "--kill server --kill mount --kill-after 20s --limit 20s"
  expect run_scenario(scenario, options) == CommandResult {
    exit_code: 1,
    stdout: """
      The patch hasn't finished after 20s: it's held up by 3 tasks.

      Patching, from 0s to 20s
              3 on the old code at the start
              2 forked on it
              0 switched at once
              0 switched later
              1 exited without switching
              1 killed
              3 still on the old code, so it's kept

        Last to leave the old code
          server: killed at 20s
              longest delay: running for 8s in read (s.txt:8)
          server/worker (forked at 0s): exited at 18s
              longest delay: running for 18s in read (s.txt:7)

        Holdouts, with * on replaced routines
          server/worker (forked at 8s): running until 26s (s.txt:7)
            * read (old)
          server/worker (forked at 16s): running until 34s (s.txt:7)
            * read (old)
          mount: blocked until 300s (s.txt:11), killed but not yet dead
            * read (old)

      """,
  }
}

test "a holdout is marked if the kill took it, and not just because it's named" with scenarios {
  scenario = """
    routine read
    replace read
    task backup
      call read
        block 20s
        run 1h
    task mount
      call read
        block forever
    task cron
      call read
        block 6s
        fork late
          block 20s
        block 20s
    """
  options = "--kill backup --kill mount --kill cron/late --kill-after 5s --reverse-after 10s"
  expect run_scenario(scenario, options) == CommandResult {
    exit_code: 3,
    stdout: """
      The patch will never finish: after 10s it's held up by 4 tasks, and 1 will never switch.
      The reversal finishes in 0s.

      Patching, from 0s to 10s
              3 on the old code at the start
              1 forked on it
              0 switched at once
              0 switched later
              0 exited without switching
              0 killed
              4 still on the old code, so it's kept

        Holdouts, with * on replaced routines
          backup: blocked until 20s (s.txt:5), killed but not yet dead
            * read (old)
          mount: blocked forever (s.txt:9), killed but not yet dead, will never switch
            * read (old)
          cron: blocked until 26s (s.txt:15)
            * read (old)
          cron/late (forked at 6s): blocked until 26s (s.txt:14)
            * read (old)

      Reversing, from 10s to 10s
              0 on the new code at the start
              0 forked on it
              0 switched at once
              0 switched later
              0 exited without switching
              0 still on the new code, so it's released

      """,
  }
}

test "a reversal has no kill, and no count of the killed" with scenarios {
  scenario = """
    routine read
    replace read
    task backup
      call read
        run 7s
      call read
        run 1h
    task audit
      run 1s
      call read
        run 40s
    task ledger
      call read
        run 1m
    """
  options = "--kill backup --kill audit --kill-after 5s --reverse-after 10s"
  expect run_scenario(scenario, options) == CommandResult {
    exit_code: 3,
    stdout: """
      The patch hasn't finished after 10s: it's held up by 1 task.
      The reversal finishes in 31s.

      Patching, from 0s to 10s
              3 on the old code at the start
              0 forked on it
              1 switched at once
              0 switched later
              0 exited without switching
              1 killed
              1 still on the old code, so it's kept

        Last to leave the old code
          backup: killed at 5s
              longest delay: running for 5s in read (s.txt:5)

        Holdouts, with * on replaced routines
          ledger: running until 60s (s.txt:14)
            * read (old)

      Reversing, from 10s to 41s
              1 on the new code at the start
              0 forked on it
              0 switched at once
              1 switched later
              0 exited without switching
              0 still on the new code, so it's released

        Last to leave the new code
          audit: switched at 41s
              longest delay: running for 31s in read (s.txt:11)

      """,
  }
}

test "a kill after the limit takes nobody" with scenarios {
  scenario = """
    routine read
    replace read
    task backup
      call read
        run 1h
    """
  expect run_scenario(scenario, "--kill backup --kill-after 2m --limit 1m") == CommandResult {
    exit_code: 1,
    stdout: """
      The patch hasn't finished after 60s: it's held up by 1 task.

      Patching, from 0s to 60s
              1 on the old code at the start
              0 forked on it
              0 switched at once
              0 switched later
              0 exited without switching
              0 killed
              1 still on the old code, so it's kept

        Holdouts, with * on replaced routines
          backup: running until 3600s (s.txt:5)
            * read (old)

      """,
  }
}

test "a task that a late kill would end isn't called stuck" with scenarios {
  with_tool(() => {
    tasks = "task a\n call vfs_read\n  run forever"
    for wait in ["--limit 1m", "--reverse-after 1m"] {
      report = rehearse(tasks, "--kill a --kill-after 2m {wait}").stdout
      expect report.starts_with("The patch hasn't finished after 60s: it's held up by 1 task.\n")
      expect report.contains("a: running forever (tasks:3)\n")
    }
  })
}

test "a late kill is no help with an endless block, or a task that isn't named" with scenarios {
  scenario = """
    routine read
    replace read
    task spinner
      call read
        run forever
    task mount
      call read
        block forever
    task other
      call read
        run forever
    """
  options = "--kill spinner --kill mount --kill-after 2m --limit 1m"
  expect run_scenario(scenario, options) == CommandResult {
    exit_code: 1,
    stdout: """
      The patch will never finish: after 60s it's held up by 3 tasks, and 2 will never switch.

      Patching, from 0s to 60s
              3 on the old code at the start
              0 forked on it
              0 switched at once
              0 switched later
              0 exited without switching
              0 killed
              3 still on the old code, so it's kept

        Holdouts, with * on replaced routines
          spinner: running forever (s.txt:5)
            * read (old)
          mount: blocked forever (s.txt:8), will never switch
            * read (old)
          other: running forever (s.txt:11), will never switch
            * read (old)

      """,
  }
}

test "in a window, the kill is timed from each start" with scenarios {
  scenario = """
    routine read
    replace read
    task backup
      run 5s
      call read
        run 20s
        block 25s
    """
  options = "--window 40s --step 10s --limit 12s --kill backup --kill-after 8s"
  expect run_scenario(scenario, options) == CommandResult {
    exit_code: 1,
    stdout: """
      The patch finishes from 3 of 5 starts.
      The longest stretch that finishes is 0s to 10s.
      The worst start is 20s.

      Starts
          0s to 10s: finishes in 8s at most
          20s to 30s: held up
          40s: finishes in 10s at most

      Holding up the patch
          backup in read: 2 starts

      Killed
          backup: 4 starts

      With --patch-at 20s
      The patch hasn't finished after 12s: it's held up by 1 task.

      Patching, from 20s to 32s
              1 on the old code at the start
              0 forked on it
              0 switched at once
              0 switched later
              0 exited without switching
              0 killed
              1 still on the old code, so it's kept

        Holdouts, with * on replaced routines
          backup: blocked until 50s (s.txt:7), killed but not yet dead
            * read (old)

      """,
  }
}

test "a window lists the kills of every start, though the worst start has none" with scenarios {
  scenario = """
    routine read
    replace read
    task db
      call read
        block 40s
    task backup
      sleep 1m
      call read
        run 2h
    """
  options = "--window 1h --kill backup --kill-after 30s"
  expect run_scenario(scenario, options) == CommandResult {
    stdout: """
      The patch finishes from 3,601 of 3,601 starts.
      The longest stretch that finishes is 0s to 3600s.
      The worst start is 0s.

      Starts
          0s to 3600s: finishes in 40s at most

      Killed
          backup: 3,541 starts

      With --patch-at 0s
      The patch finishes in 40s.

      Patching, from 0s to 40s
              2 on the old code at the start
              0 forked on it
              1 switched at once
              1 switched later
              0 exited without switching
              0 killed
              0 still on the old code, so it's released

        Last to leave the old code
          db: switched at 40s
              longest delay: blocked for 40s in read (s.txt:5)

      """,
  }
}

test "a window counts a name once for a start, whether or not it died, and however it ended"
    with scenarios {
  scenario = """
    routine read
    replace read
      block 1h
    task web
      repeat 3
        fork worker
          call read
            run 18s
    task scan
      run 1s
      call read
        run 1h
    task backup
      call read
        block 19s
    task idle
      sleep 1h
    """
  options = "--window 30s --step 10s --reverse-after 8s"
    + " --kill web/worker --kill scan --kill backup --kill idle --kill-after 5s"
  expect run_scenario(scenario, options) == CommandResult {
    exit_code: 1,
    stdout: """
      The patch finishes from 2 of 4 starts.
      The longest stretch that finishes is 20s to 30s.
      The worst start is 0s.

      Starts
          0s: held up
          10s: reversed
          20s to 30s: finishes in 5s at most

      Holding up the patch
          backup in read: 2 starts

      Holding up the reversal
          scan in read: 1 start

      Killed
          scan: 3 starts
          backup: 2 starts
          web/worker: 2 starts

      With --patch-at 0s
      The patch hasn't finished after 8s: it's held up by 1 task.
      The reversal hasn't finished after 600s: it's held up by 1 task.

      Patching, from 0s to 8s
              6 on the old code at the start
              0 forked on it
              2 switched at once
              0 switched later
              0 exited without switching
              3 killed
              1 still on the old code, so it's kept

        Last to leave the old code
          web/worker (forked at 0s): killed at 5s
              longest delay: running for 5s in read (s.txt:8)
          web/worker (forked at 0s): killed at 5s
              longest delay: running for 5s in read (s.txt:8)
          web/worker (forked at 0s): killed at 5s
              longest delay: running for 5s in read (s.txt:8)

        Holdouts, with * on replaced routines
          backup: blocked until 19s (s.txt:15), killed but not yet dead
            * read (old)

      Reversing, from 8s to 608s
              2 on the new code at the start
              0 forked on it
              1 switched at once
              0 switched later
              0 exited without switching
              1 still on the new code, so it's kept

        Holdouts, with * on replaced routines
          scan: blocked until 3601s (s.txt:3)
            * read (new)

      """,
  }
}
