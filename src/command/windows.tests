// Windows with no kill.
import server/scenarios { CommandResult }
import ./tool { run_scenario }

test "a window is summed up, and its worst start's report follows" with scenarios {
  scenario = """
    routine read
    replace read
    task cron
      repeat forever
        sleep 20s
        fork backup
          call read
            block 12s
    """
  expect run_scenario(scenario, "--window 40s --step 5s --limit 5s") == CommandResult {
    exit_code: 1,
    stdout: """
      The patch finishes from 6 of 9 starts.
      The longest stretch that finishes is 0s to 15s.
      The worst start is 20s.

      Starts
          0s to 15s: finishes in 0s at most
          20s to 25s: held up
          30s to 35s: finishes in 2s at most
          40s: held up

      Holding up the patch
          cron/backup in read: 3 starts

      With --patch-at 20s
      The patch hasn't finished after 5s: it's held up by 1 task.

      Patching, from 20s to 25s
              2 on the old code at the start
              0 forked on it
              1 switched at once
              0 switched later
              0 exited without switching
              1 still on the old code, so it's kept

        Holdouts, with * on replaced routines
          cron/backup (forked at 20s): blocked until 32s (s.txt:8)
            * read (old)

      """,
  }
}

test "a window that needn't end on a step, and in which every start finishes" with scenarios {
  scenario = """
    routine read
    replace read
    task gateway
      sleep 4s
      call read
        sleep 1m
        block 2s
    task report
      sleep 6s
      call read
        block 7s
    """
  expect run_scenario(scenario, "--patch-at 2s --window 6.5s --nudge-every 3s") == CommandResult {
    stdout: """
      The patch finishes from 7 of 7 starts.
      The longest stretch that finishes is 2s to 8s.
      The worst start is 6s.

      Starts
          2s to 8s: finishes in 7s at most

      With --patch-at 6s
      The patch finishes in 7s.

      Patching, from 6s to 13s
              2 on the old code at the start
              0 forked on it
              0 switched at once
              2 switched later
              0 exited without switching
              0 still on the old code, so it's released
        Nudges cut short 1 sleep.

        Last to leave the old code
          report: switched at 13s
              longest delay: blocked for 7s in read (s.txt:11)
          gateway: switched at 11s, after 1 nudge
              longest delay: asleep for 3s in read (s.txt:6)

      """,
  }
}

test "a window with reversals, of which one is held up" with scenarios {
  scenario = """
    routine read
    routine flush
    replace read
      block 1m
    replace flush
    task backup
      sleep 10s
      call flush
        block 38s
    task ledger
      sleep 22s
      call read
    task audit
      sleep 42s
      call flush
        block 9s
    """
  expect run_scenario(scenario, "--window 50s --step 10s --reverse-after 5s --limit 30s")
    == CommandResult {
      exit_code: 1,
      stdout: """
        The patch finishes from 2 of 6 starts.
        The longest stretch that finishes is 0s.
        The worst start is 20s.

        Starts
            0s: finishes in 0s at most
            10s: reversed
            20s: held up
            30s to 40s: reversed
            50s: finishes in 1s at most

        Holding up the patch
            backup in flush: 4 starts

        Holding up the reversal
            ledger in read: 1 start

        With --patch-at 20s
        The patch hasn't finished after 5s: it's held up by 1 task.
        The reversal hasn't finished after 30s: it's held up by 1 task.

        Patching, from 20s to 25s
                3 on the old code at the start
                0 forked on it
                2 switched at once
                0 switched later
                0 exited without switching
                1 still on the old code, so it's kept

          Holdouts, with * on replaced routines
            backup: blocked until 48s (s.txt:9)
              * flush (old)

        Reversing, from 25s to 55s
                2 on the new code at the start
                0 forked on it
                1 switched at once
                0 switched later
                0 exited without switching
                1 still on the new code, so it's kept

          Holdouts, with * on replaced routines
            ledger: blocked until 82s (s.txt:4)
              * read (new)

        """,
    }
}

test "a task that wakes just as the last start's reversal begins holds it up" with scenarios {
  scenario = """
    routine read
    replace read
    task mount
      call read
        block 1h
    task audit
      sleep 25s
      call read
        block forever
    """
  options = "--window 20s --step 10s --reverse-after 5s --limit 30s"
  expect run_scenario(scenario, options) == CommandResult {
    exit_code: 1,
    stdout: """
      The patch finishes from 0 of 3 starts.
      The worst start is 20s.

      Starts
          0s to 10s: reversed
          20s: stuck

      Holding up the patch
          mount in read: 3 starts

      Holding up the reversal
          audit in read: 1 start

      With --patch-at 20s
      The patch hasn't finished after 5s: it's held up by 1 task.
      The reversal will never finish: after 30s it's held up by 1 task, and 1 will never switch.

      Patching, from 20s to 25s
              2 on the old code at the start
              0 forked on it
              1 switched at once
              0 switched later
              0 exited without switching
              1 still on the old code, so it's kept

        Holdouts, with * on replaced routines
          mount: blocked until 3600s (s.txt:5)
            * read (old)

      Reversing, from 25s to 55s
              1 on the new code at the start
              0 forked on it
              0 switched at once
              0 switched later
              0 exited without switching
              1 still on the new code, so it's kept

        Holdouts, with * on replaced routines
          audit: blocked forever (s.txt:9), will never switch
            * read (new)

      """,
  }
}

test "a window in which no start finishes, and some are stuck" with scenarios {
  scenario = """
    routine outer calls inner
    replace outer
    replace inner
    task web
      repeat 3
        fork worker
          call inner
            block 18s
      call outer
        call inner
          block 28s
    task journal
      sleep 20s
      call outer
        block forever
    """
  expect run_scenario(scenario, "--window 30s --step 10s --limit 5s") == CommandResult {
    exit_code: 1,
    stdout: """
      The patch finishes from 0 of 4 starts.
      The worst start is 20s.

      Starts
          0s to 10s: held up
          20s to 30s: stuck

      Holding up the patch
          web in outer: 3 starts
          journal in outer: 2 starts
          web/worker in inner: 2 starts

      With --patch-at 20s
      The patch will never finish: after 5s it's held up by 2 tasks, and 1 will never switch.

      Patching, from 20s to 25s
              2 on the old code at the start
              0 forked on it
              0 switched at once
              0 switched later
              0 exited without switching
              2 still on the old code, so it's kept

        Holdouts, with * on replaced routines
          web: blocked until 28s (s.txt:11)
            * inner (old)
            * outer (old)
          journal: blocked forever (s.txt:15), will never switch
            * outer (old)

      """,
  }
}

test "a window of no length has one start" with scenarios {
  scenario = """
    routine read
    routine write
    replace read
    replace write
    task idle
      call read
        run 250ms
    """
  expect run_scenario(scenario, "--window 0s --reverse-after 1s") == CommandResult {
    stdout: """
      The patch finishes from 1 of 1 start.
      The longest stretch that finishes is 0s.
      The worst start is 0s.

      Starts
          0s: finishes in 250ms at most

      With --patch-at 0s
      The patch finishes in 250ms.
      There's no reversal after 1s, as the old code has been released by then.
      Not rehearsed, as no task calls the old code: write

      Patching, from 0s to 250ms
              1 on the old code at the start
              0 forked on it
              0 switched at once
              1 switched later
              0 exited without switching
              0 still on the old code, so it's released

        Last to leave the old code
          idle: switched at 250ms
              longest delay: running for 250ms in read (s.txt:7)

      """,
  }
}

test "a late window, beside a server that forks all the time" with scenarios {
  scenario = """
    routine read
    replace read
    task server
      repeat forever
        sleep 1ms
        fork request
          call read
            run 3ms
    """
  expect run_scenario(scenario, "--patch-at 1h --window 1000s --slowest 1") == CommandResult {
    stdout: """
      The patch finishes from 1,001 of 1,001 starts.
      The longest stretch that finishes is 3600s to 4600s.
      The worst start is 3600s.

      Starts
          3600s to 4600s: finishes in 3ms at most

      With --patch-at 3600s
      The patch finishes in 3ms.

      Patching, from 3600s to 3600.003s
              4 on the old code at the start
              0 forked on it
              1 switched at once
              3 switched later
              0 exited without switching
              0 still on the old code, so it's released

        Last to leave the old code
          server/request (forked at 3600s): switched at 3600.003s
              longest delay: running for 3ms in read (s.txt:8)

      """,
  }
}
