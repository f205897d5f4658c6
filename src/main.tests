// These tests run the real main on a simulated machine.
import random
import server/scenarios { CommandResult, run_command, start_command, write_file }
import ./model
import ./model_report { expected_report }
import ./model_window { expected_window_report, modeled_starts, worst_of }
import ./worlds { plan_for, random_world }

const kernel = """
  routine sys_read calls vfs_read
  routine vfs_read calls nfs_wait pipe_wait
    run 4us
  """

const patch = """
  replace vfs_read calls check_bounds
    call check_bounds
    run 6us
  """

// Rehearses the patch above with these tasks.
fn rehearse(tasks: Str, options: Str = "") -> CommandResult {
  write_file("tasks", tasks)
  run_command("kernel patch tasks {options}".trim())
}

fn with_tool(scene: fn()) {
  scenarios.run(main, autostart: false, files: [("kernel", kernel), ("patch", patch)], scene)
}

// Runs the command on a whole scenario, which is in the file s.txt.
fn run_scenario(scenario: Str, options: Str = "") -> CommandResult {
  var outcome: CommandResult? = none
  scenarios.run(main, autostart: false, () => {
    write_file("s.txt", scenario)
    outcome = run_command("s.txt {options}".trim())
  })

  outcome else panic("the scene runs to its end")
}

const reader = """
  task cron
    sleep forever
  task backup
    call sys_read
      call vfs_read
        call nfs_wait
          block 90s
  """

test "a patch that finishes" with scenarios {
  with_tool(() => {
    expect rehearse(reader, "--patch-at 30s") == CommandResult {
      stdout: """
        The patch finishes in 60.000004s.

        Patching, from 30s to 90.000004s
                2 on the old code at the start
                0 forked on it
                1 switched at once
                1 switched later
                0 exited without switching
                0 still on the old code, so it's released

          Last to leave the old code
            backup: switched at 90.000004s
                longest delay: blocked for 60.000004s in nfs_wait (tasks:7)

        """,
    }
  })
}

test "a patch that's held up" with scenarios {
  with_tool(() => {
    expect rehearse(reader, "--limit 1m") == CommandResult {
      exit_code: 1,
      stdout: """
        The patch hasn't finished after 60s: it's held up by 1 task.

        Patching, from 0s to 60s
                2 on the old code at the start
                0 forked on it
                1 switched at once
                0 switched later
                0 exited without switching
                1 still on the old code, so it's kept

          Holdouts, with * on replaced routines
            backup: blocked until 90.000004s (tasks:7)
                nfs_wait
              * vfs_read (old)
                sys_read

        """,
    }
  })
}

test "sleepers are nudged every 15s, unless the options say otherwise" with scenarios {
  with_tool(() => {
    sleeper = reader.replace("block", "sleep")
    nudged = rehearse(sleeper).stdout
    expect nudged.starts_with("The patch finishes in 15s.")
    expect nudged.contains("  Nudges cut short 1 sleep.\n")
    expect nudged.contains("backup: switched at 15s, after 1 nudge\n")
    expect rehearse(sleeper, "--nudge-every 2s").stdout.starts_with("The patch finishes in 2s.")
    expect rehearse(sleeper, "--nudge-every 0s").stdout.starts_with("The patch finishes in 90.0")
  })
}

test "a child is named after its parent, and identical holdouts are counted" with scenarios {
  with_tool(() => {
    report = rehearse("task pool\n call vfs_read\n  repeat 64\n   fork worker\n    run 1h").stdout
    expect report.contains("it's held up by 64 tasks.")
    expect report.ends_with(
      "    64 x pool/worker (forked at 4us): running until 3600.000004s (tasks:5)\n"
        + "      * vfs_read (old)\n"
    )
  })
}

test "a reversal that finishes, one that's held up, and one that comes too late" with scenarios {
  with_tool(() => {
    reversed = rehearse(reader, "--reverse-after 10s")
    expect reversed.exit_code == 3
    expect reversed.stdout.lines()[..2] == [
      "The patch hasn't finished after 10s: it's held up by 1 task.",
      "The reversal finishes in 0s.",
    ]
    expect reversed.stdout.contains(
      "Reversing, from 10s to 10s\n        1 on the new code at the start"
    )

    held = rehearse(reader + "\ntask t\n run 1s\n call vfs_read\n  block 1h", "--reverse-after 10s")
    expect held.exit_code == 1
    expect held.stdout.ends_with(
      "t: blocked until 3601.000006s (tasks:11)\n      * vfs_read (new)\n"
    )

    late = rehearse(reader, "--reverse-after 2m")
    expect late.exit_code == 0 and late.stdout.contains("There's no reversal after 120s")

    expect rehearse(reader, "--reverse-after 11m")
      == refusal("--reverse-after is longer than --limit (see --help)")
  })
}

test "a patch that can never finish says so" with scenarios {
  with_tool(() => {
    result = rehearse(
      reader + "\ntask poller\n call vfs_read\n  repeat forever\n   sleep 7s",
      "--limit 20s",
    )
    expect result.exit_code == 1
    expect result.stdout.starts_with(
      "The patch will never finish: after 20s it's held up by 2 tasks, and 1 will never switch.\n"
    )
    expect result.stdout.contains("backup: blocked until 90.000004s (tasks:7)\n")
    expect result.stdout.contains("poller: asleep until 22s (tasks:11), will never switch\n")
  })
}

test "an endless sleep is only called hopeless if no nudge will ever come" with scenarios {
  with_tool(() => {
    sleeper = "task t\n call vfs_read\n  sleep forever"
    early = rehearse(sleeper, "--limit 10s").stdout
    expect early.starts_with("The patch hasn't finished after 10s: it's held up by 1 task.\n")
    expect early.contains("t: asleep forever (tasks:3)\n")
    expect rehearse(sleeper, "--limit 15s").stdout.starts_with("The patch finishes in 15s.\n")

    unnudged = rehearse(sleeper, "--limit 10s --nudge-every 0s").stdout
    expect unnudged.starts_with("The patch will never finish: after 10s")
    expect unnudged.contains("t: asleep forever (tasks:3), will never switch\n")
  })
}

test "only the slowest are listed, the latest first" with scenarios {
  with_tool(() => {
    tasks = [2, 4, 1, 3].map(n => "task t{n}\n call vfs_read\n  fork c\n   run {n}s\n").join("")
    expect rehearse(tasks, "--slowest 2").stdout.lines().filter(line => line.contains(": exited"))
      == [
        "    t4/c (forked at 4us): exited at 4.000004s",
        "    t3/c (forked at 4us): exited at 3.000004s",
      ]
    expect not rehearse(tasks, "--slowest 0").stdout.contains("Last to leave")
  })
}

test "ten are listed by default, and ties go by the scenario and then by fork time" with scenarios {
  with_tool(() => {
    // The first nudge wakes them all.
    tasks = "task z\n call vfs_read\n  repeat 8\n   run 1s\n   fork c\n    sleep 1h\n  sleep 1h\n"
      + ["b", "a"].map(name => "task {name}\n call vfs_read\n  sleep 1h\n").join("")
    listed = rehearse(tasks).stdout.lines().filter(line => line.ends_with("at 15s, after 1 nudge"))
    expect listed.map(line => line.cut(':').0.trim()).join(", ")
      == "z, {[1, 2, 3, 4, 5, 6, 7, 8].map(n => "z/c (forked at {n}.000004s)").join(", ")}, b"
  })
}

test "a replaced routine that no task reaches is pointed out" with scenarios {
  with_tool(() => {
    tasks = "replace pipe_wait\nreplace nfs_wait\nroutine a calls vfs_read\n call vfs_read\ntask t\n fork c\n  call a"
    expect rehearse(tasks).stdout.lines()[1]
      == "Not rehearsed, as no task calls the old code: nfs_wait, pipe_wait"
  })
}

fn refusal(message: Str) -> CommandResult {
  CommandResult { exit_code: 2, stderr: "rehearse: {message}\n" }
}

test "bad input exits with 2, and gives no verdict" with scenarios {
  with_tool(() => {
    expect run_command("x") == refusal(`"x": no such file or folder`)
    expect rehearse("task t\n call x") == refusal("tasks:2: x isn't in the call graph")
    expect run_command("").exit_code == 2
    expect rehearse(reader, "--limit=-1s")
      == refusal("--limit has to be a length of time, such as 250ms, 30s or 1h30m (see --help)")
    expect run_command("--help").stdout.contains("usage")
  })
}

test "a misspelled patch is refused, even if it calls the same misspelling" with scenarios {
  scenario = "routine read\nreplace raed calls raed\ntask mount\n  call read\n    block forever\n"
  expect run_scenario(scenario) == refusal("s.txt:2: raed isn't in the call graph")
}

test "a file whose lines end in CR alone isn't taken for one long comment" with scenarios {
  with_tool(() => {
    write_file("more", "# The night shift\rtask stuck\r call vfs_read\r  block forever\r")
    expect rehearse(reader, "more") == refusal("more:1: a line has to end with LF or CR LF")
  })
}

test "a reader that goes away ends the tool with 141" with scenarios {
  with_tool(() => {
    write_file("tasks", reader)
    process = start_command("kernel patch tasks")
    process.close_output()
    expect process.wait_for_exit(1m) == 141
  })
}

test "a scenario with no patch or no tasks gets no verdict" with scenarios {
  with_tool(() => {
    write_file("tasks", reader)
    expect run_command("kernel tasks")
      == refusal("there's no patch, as none of the files has a `replace`")
    expect run_command("kernel patch") == refusal("none of the files has a `task`")
  })
}

test "a window is summed up, and its worst start's report follows" with scenarios {
  scenario = """
    routine read
    replace read
    task cron
      repeat forever
        sleep 20s
        fork backup
          call read
            block 12s
    """
  expect run_scenario(scenario, "--window 40s --step 5s --limit 5s") == CommandResult {
    exit_code: 1,
    stdout: """
      The patch finishes from 6 of 9 starts.
      The longest stretch that finishes is 0s to 15s.
      The worst start is 20s.

      Starts
          0s to 15s: finishes in 0s at most
          20s to 25s: held up
          30s to 35s: finishes in 2s at most
          40s: held up

      Holding up the patch
          cron/backup in read: 3 starts

      With --patch-at 20s
      The patch hasn't finished after 5s: it's held up by 1 task.

      Patching, from 20s to 25s
              2 on the old code at the start
              0 forked on it
              1 switched at once
              0 switched later
              0 exited without switching
              1 still on the old code, so it's kept

        Holdouts, with * on replaced routines
          cron/backup (forked at 20s): blocked until 32s (s.txt:8)
            * read (old)

      """,
  }
}

test "a window that needn't end on a step, and in which every start finishes" with scenarios {
  scenario = """
    routine read
    replace read
    task gateway
      sleep 4s
      call read
        sleep 1m
        block 2s
    task report
      sleep 6s
      call read
        block 7s
    """
  expect run_scenario(scenario, "--patch-at 2s --window 6.5s --nudge-every 3s") == CommandResult {
    stdout: """
      The patch finishes from 7 of 7 starts.
      The longest stretch that finishes is 2s to 8s.
      The worst start is 6s.

      Starts
          2s to 8s: finishes in 7s at most

      With --patch-at 6s
      The patch finishes in 7s.

      Patching, from 6s to 13s
              2 on the old code at the start
              0 forked on it
              0 switched at once
              2 switched later
              0 exited without switching
              0 still on the old code, so it's released
        Nudges cut short 1 sleep.

        Last to leave the old code
          report: switched at 13s
              longest delay: blocked for 7s in read (s.txt:11)
          gateway: switched at 11s, after 1 nudge
              longest delay: asleep for 3s in read (s.txt:6)

      """,
  }
}

test "a window with reversals, of which one is held up" with scenarios {
  scenario = """
    routine read
    routine flush
    replace read
      block 1m
    replace flush
    task backup
      sleep 10s
      call flush
        block 38s
    task ledger
      sleep 22s
      call read
    task audit
      sleep 42s
      call flush
        block 9s
    """
  expect run_scenario(scenario, "--window 50s --step 10s --reverse-after 5s --limit 30s")
    == CommandResult {
      exit_code: 1,
      stdout: """
        The patch finishes from 2 of 6 starts.
        The longest stretch that finishes is 0s.
        The worst start is 20s.

        Starts
            0s: finishes in 0s at most
            10s: reversed
            20s: held up
            30s to 40s: reversed
            50s: finishes in 1s at most

        Holding up the patch
            backup in flush: 4 starts

        Holding up the reversal
            ledger in read: 1 start

        With --patch-at 20s
        The patch hasn't finished after 5s: it's held up by 1 task.
        The reversal hasn't finished after 30s: it's held up by 1 task.

        Patching, from 20s to 25s
                3 on the old code at the start
                0 forked on it
                2 switched at once
                0 switched later
                0 exited without switching
                1 still on the old code, so it's kept

          Holdouts, with * on replaced routines
            backup: blocked until 48s (s.txt:9)
              * flush (old)

        Reversing, from 25s to 55s
                2 on the new code at the start
                0 forked on it
                1 switched at once
                0 switched later
                0 exited without switching
                1 still on the new code, so it's kept

          Holdouts, with * on replaced routines
            ledger: blocked until 82s (s.txt:4)
              * read (new)

        """,
    }
}

test "a window in which no start finishes, and some are stuck" with scenarios {
  scenario = """
    routine outer calls inner
    replace outer
    replace inner
    task web
      repeat 3
        fork worker
          call inner
            block 18s
      call outer
        call inner
          block 28s
    task journal
      sleep 20s
      call outer
        block forever
    """
  expect run_scenario(scenario, "--window 30s --step 10s --limit 5s") == CommandResult {
    exit_code: 1,
    stdout: """
      The patch finishes from 0 of 4 starts.
      The worst start is 20s.

      Starts
          0s to 10s: held up
          20s to 30s: stuck

      Holding up the patch
          web in outer: 3 starts
          journal in outer: 2 starts
          web/worker in inner: 2 starts

      With --patch-at 20s
      The patch will never finish: after 5s it's held up by 2 tasks, and 1 will never switch.

      Patching, from 20s to 25s
              2 on the old code at the start
              0 forked on it
              0 switched at once
              0 switched later
              0 exited without switching
              2 still on the old code, so it's kept

        Holdouts, with * on replaced routines
          web: blocked until 28s (s.txt:11)
            * inner (old)
            * outer (old)
          journal: blocked forever (s.txt:15), will never switch
            * outer (old)

      """,
  }
}

test "a window of no length has one start" with scenarios {
  scenario = """
    routine read
    routine write
    replace read
    replace write
    task idle
      call read
        run 250ms
    """
  expect run_scenario(scenario, "--window 0s --reverse-after 1s") == CommandResult {
    stdout: """
      The patch finishes from 1 of 1 start.
      The longest stretch that finishes is 0s.
      The worst start is 0s.

      Starts
          0s: finishes in 250ms at most

      With --patch-at 0s
      The patch finishes in 250ms.
      There's no reversal after 1s, as the old code has been released by then.
      Not rehearsed, as no task calls the old code: write

      Patching, from 0s to 250ms
              1 on the old code at the start
              0 forked on it
              0 switched at once
              1 switched later
              0 exited without switching
              0 still on the old code, so it's released

        Last to leave the old code
          idle: switched at 250ms
              longest delay: running for 250ms in read (s.txt:7)

      """,
  }
}

test "a late window, beside a server that forks all the time" with scenarios {
  scenario = """
    routine read
    replace read
    task server
      repeat forever
        sleep 1ms
        fork request
          call read
            run 3ms
    """
  expect run_scenario(scenario, "--patch-at 1h --window 1000s --slowest 1") == CommandResult {
    stdout: """
      The patch finishes from 1,001 of 1,001 starts.
      The longest stretch that finishes is 3600s to 4600s.
      The worst start is 3600s.

      Starts
          3600s to 4600s: finishes in 3ms at most

      With --patch-at 3600s
      The patch finishes in 3ms.

      Patching, from 3600s to 3600.003s
              4 on the old code at the start
              0 forked on it
              1 switched at once
              3 switched later
              0 exited without switching
              0 still on the old code, so it's released

        Last to leave the old code
          server/request (forked at 3600s): switched at 3600.003s
              longest delay: running for 3ms in read (s.txt:8)

      """,
  }
}

test "a step needs a window and at least 1us, and there are a million starts at most"
    with scenarios {
  with_tool(() => {
    for step in ["5s", "1s", "0s"] {
      expect rehearse(reader, "--step {step}") == refusal("--step needs --window (see --help)")
    }

    expect rehearse(reader, "--window 0s --step 0s")
      == refusal("--step has to be at least 1us (see --help)")
    expect rehearse(reader, "--window 0s --step 0.9us")
      == refusal("--step has to be a length of time, such as 250ms, 30s or 1h30m (see --help)")

    for window in ["1s --step 1us", "1000000s", "320000000h --step 1us"] {
      expect rehearse(reader, "--window {window}")
        == refusal("--window and --step give more than 1,000,000 starts (see --help)")
    }

    expect rehearse(reader, "--window=-1s")
      == refusal("--window has to be a length of time, such as 250ms, 30s or 1h30m (see --help)")
  })
}

test "a running task is killed, and the patch finishes" with scenarios {
  scenario = """
    routine read
    replace read
    task backup
      call read
        run 1h
    task ledger
      call read
        block 2s
    """
  expect run_scenario(scenario, "--kill backup --kill-after 30s") == CommandResult {
    stdout: """
      The patch finishes in 30s.

      Patching, from 0s to 30s
              2 on the old code at the start
              0 forked on it
              0 switched at once
              1 switched later
              0 exited without switching
              1 killed
              0 still on the old code, so it's released

        Last to leave the old code
          backup: killed at 30s
              longest delay: running for 30s in read (s.txt:5)
          ledger: switched at 2s
              longest delay: blocked for 2s in read (s.txt:8)

      """,
  }
}

test "a killed child holds up the patch until its block ends" with scenarios {
  scenario = """
    routine read
    replace read
    task cron
      sleep 20s
      fork backup
        call read
          block 32s
          run 1h
      sleep 1h
    """
  options = "--patch-at 25s --kill cron/backup --kill-after 10s"
  expect run_scenario(scenario, options) == CommandResult {
    stdout: """
      The patch finishes in 27s.

      Patching, from 25s to 52s
              2 on the old code at the start
              0 forked on it
              1 switched at once
              0 switched later
              0 exited without switching
              1 killed
              0 still on the old code, so it's released

        Last to leave the old code
          cron/backup (forked at 20s): killed at 52s
              longest delay: blocked for 27s in read (s.txt:7)

      """,
  }
}

test "a task that switches at the instant of the kill isn't killed" with scenarios {
  scenario = """
    routine read
    replace read
    task exact
      call read
        run 30s
    task napper
      call read
        sleep 1h
        sleep 1h
    task poller
      call read
        run 1s
        repeat 3
          sleep 1h
    """
  options = "--kill exact --kill napper --kill poller --kill-after 30s"
  expect run_scenario(scenario, options) == CommandResult {
    stdout: """
      The patch finishes in 30s.

      Patching, from 0s to 30s
              3 on the old code at the start
              0 forked on it
              0 switched at once
              2 switched later
              0 exited without switching
              1 killed
              0 still on the old code, so it's released
        Nudges cut short 4 sleeps.

        Last to leave the old code
          exact: switched at 30s
              longest delay: running for 30s in read (s.txt:5)
          napper: switched at 30s, after 2 nudges
              longest delay: asleep for 15s in read (s.txt:8)
          poller: killed at 30s, after 2 nudges
              longest delay: asleep for 15s in read (s.txt:14)

      """,
  }
}

test "a kill at the limit leaves a killed task's children, and a blocked task" with scenarios {
  scenario = """
    routine read
    replace read
    task server
      call read
        repeat 10
          fork worker
            run 18s
          run 8s
    task mount
      call read
        block 5m
    """
  options = "--kill server --kill mount --kill-after 20s --limit 20s"
  expect run_scenario(scenario, options) == CommandResult {
    exit_code: 1,
    stdout: """
      The patch hasn't finished after 20s: it's held up by 3 tasks.

      Patching, from 0s to 20s
              3 on the old code at the start
              2 forked on it
              0 switched at once
              0 switched later
              1 exited without switching
              1 killed
              3 still on the old code, so it's kept

        Last to leave the old code
          server: killed at 20s
              longest delay: running for 8s in read (s.txt:8)
          server/worker (forked at 0s): exited at 18s
              longest delay: running for 18s in read (s.txt:7)

        Holdouts, with * on replaced routines
          server/worker (forked at 8s): running until 26s (s.txt:7)
            * read (old)
          server/worker (forked at 16s): running until 34s (s.txt:7)
            * read (old)
          mount: blocked until 300s (s.txt:11), killed but not yet dead
            * read (old)

      """,
  }
}

test "a reversal has no kill, and no count of the killed" with scenarios {
  scenario = """
    routine read
    replace read
    task backup
      call read
        run 7s
      call read
        run 1h
    task audit
      run 1s
      call read
        run 40s
    task ledger
      call read
        run 1m
    """
  options = "--kill backup --kill audit --kill-after 5s --reverse-after 10s"
  expect run_scenario(scenario, options) == CommandResult {
    exit_code: 3,
    stdout: """
      The patch hasn't finished after 10s: it's held up by 1 task.
      The reversal finishes in 31s.

      Patching, from 0s to 10s
              3 on the old code at the start
              0 forked on it
              1 switched at once
              0 switched later
              0 exited without switching
              1 killed
              1 still on the old code, so it's kept

        Last to leave the old code
          backup: killed at 5s
              longest delay: running for 5s in read (s.txt:5)

        Holdouts, with * on replaced routines
          ledger: running until 60s (s.txt:14)
            * read (old)

      Reversing, from 10s to 41s
              1 on the new code at the start
              0 forked on it
              0 switched at once
              1 switched later
              0 exited without switching
              0 still on the new code, so it's released

        Last to leave the new code
          audit: switched at 41s
              longest delay: running for 31s in read (s.txt:11)

      """,
  }
}

test "in a window, the kill is timed from each start" with scenarios {
  scenario = """
    routine read
    replace read
    task backup
      run 5s
      call read
        run 20s
        block 25s
    """
  options = "--window 40s --step 10s --limit 12s --kill backup --kill-after 8s"
  expect run_scenario(scenario, options) == CommandResult {
    exit_code: 1,
    stdout: """
      The patch finishes from 3 of 5 starts.
      The longest stretch that finishes is 0s to 10s.
      The worst start is 20s.

      Starts
          0s to 10s: finishes in 8s at most
          20s to 30s: held up
          40s: finishes in 10s at most

      Holding up the patch
          backup in read: 2 starts

      Killed
          backup: 4 starts

      With --patch-at 20s
      The patch hasn't finished after 12s: it's held up by 1 task.

      Patching, from 20s to 32s
              1 on the old code at the start
              0 forked on it
              0 switched at once
              0 switched later
              0 exited without switching
              0 killed
              1 still on the old code, so it's kept

        Holdouts, with * on replaced routines
          backup: blocked until 50s (s.txt:7), killed but not yet dead
            * read (old)

      """,
  }
}

test "a kill after the limit takes nobody" with scenarios {
  scenario = """
    routine read
    replace read
    task backup
      call read
        run 1h
    """
  expect run_scenario(scenario, "--kill backup --kill-after 2m --limit 1m") == CommandResult {
    exit_code: 1,
    stdout: """
      The patch hasn't finished after 60s: it's held up by 1 task.

      Patching, from 0s to 60s
              1 on the old code at the start
              0 forked on it
              0 switched at once
              0 switched later
              0 exited without switching
              0 killed
              1 still on the old code, so it's kept

        Holdouts, with * on replaced routines
          backup: running until 3600s (s.txt:5)
            * read (old)

      """,
  }
}

test "a kill needs both options, a time, and names that the scenario gives" with scenarios {
  tasks = "task cron\n sleep 20s\n fork backup\n  call vfs_read\n   block 32s\n   run 1h\n sleep 1h"
  with_tool(() => {
    expect rehearse(tasks, "--kill cron") == refusal("--kill needs --kill-after (see --help)")
    for time in ["10s", "0s"] {
      expect rehearse(tasks, "--kill-after {time}")
        == refusal("--kill-after needs --kill (see --help)")
    }

    expect rehearse(tasks, "--kill cron --kill-after 0s")
      == refusal("--kill-after has to be at least 1us (see --help)")

    for name in ["backup", "cron/", "Cron", "vfs_read", "cron,cron/backup"] {
      for window in ["", "--window 5s"] {
        expect rehearse(tasks, "--kill cron --kill {name} --kill-after 10s {window}")
          == refusal("can't kill {name}, as no `task` or `fork` line gives that name")
      }
    }

    // A name may be given twice, and its task needn't ever start.
    expect rehearse(tasks, "--kill cron/backup --kill cron/backup --kill-after 1us").exit_code == 0
  })
}

test "a task that a late kill would end isn't called hopeless" with scenarios {
  with_tool(() => {
    tasks = "task a\n call vfs_read\n  run forever"
    for wait in ["--limit 1m", "--reverse-after 1m"] {
      report = rehearse(tasks, "--kill a --kill-after 2m {wait}").stdout
      expect report.starts_with("The patch hasn't finished after 60s: it's held up by 1 task.\n")
      expect report.contains("a: running forever (tasks:3)\n")
    }
  })
}

test "a window lists the kills of every start, though the worst start has none" with scenarios {
  scenario = """
    routine read
    replace read
    task db
      call read
        block 40s
    task backup
      sleep 1m
      call read
        run 2h
    """
  options = "--window 1h --kill backup --kill-after 30s"
  expect run_scenario(scenario, options) == CommandResult {
    stdout: """
      The patch finishes from 3,601 of 3,601 starts.
      The longest stretch that finishes is 0s to 3600s.
      The worst start is 0s.

      Starts
          0s to 3600s: finishes in 40s at most

      Killed
          backup: 3,541 starts

      With --patch-at 0s
      The patch finishes in 40s.

      Patching, from 0s to 40s
              2 on the old code at the start
              0 forked on it
              1 switched at once
              1 switched later
              0 exited without switching
              0 killed
              0 still on the old code, so it's released

        Last to leave the old code
          db: switched at 40s
              longest delay: blocked for 40s in read (s.txt:5)

      """,
  }
}

test "a holdout is marked if the kill took it, and not just because it's named" with scenarios {
  scenario = """
    routine read
    replace read
    task backup
      call read
        block 20s
        run 1h
    task mount
      call read
        block forever
    task cron
      call read
        block 6s
        fork late
          block 20s
        block 20s
    """
  options = "--kill backup --kill mount --kill cron/late --kill-after 5s --reverse-after 10s"
  expect run_scenario(scenario, options) == CommandResult {
    exit_code: 3,
    stdout: """
      The patch will never finish: after 10s it's held up by 4 tasks, and 1 will never switch.
      The reversal finishes in 0s.

      Patching, from 0s to 10s
              3 on the old code at the start
              1 forked on it
              0 switched at once
              0 switched later
              0 exited without switching
              0 killed
              4 still on the old code, so it's kept

        Holdouts, with * on replaced routines
          backup: blocked until 20s (s.txt:5), killed but not yet dead
            * read (old)
          mount: blocked forever (s.txt:9), killed but not yet dead, will never switch
            * read (old)
          cron: blocked until 26s (s.txt:15)
            * read (old)
          cron/late (forked at 6s): blocked until 26s (s.txt:14)
            * read (old)

      Reversing, from 10s to 10s
              0 on the new code at the start
              0 forked on it
              0 switched at once
              0 switched later
              0 exited without switching
              0 still on the new code, so it's released

      """,
  }
}

test "a window counts a name once for a start, whether or not it died, and however it ended"
    with scenarios {
  scenario = """
    routine read
    replace read
      block 1h
    task web
      repeat 3
        fork worker
          call read
            run 18s
    task scan
      run 1s
      call read
        run 1h
    task backup
      call read
        block 19s
    task idle
      sleep 1h
    """
  options = "--window 30s --step 10s --reverse-after 8s"
    + " --kill web/worker --kill scan --kill backup --kill idle --kill-after 5s"
  expect run_scenario(scenario, options) == CommandResult {
    exit_code: 1,
    stdout: """
      The patch finishes from 2 of 4 starts.
      The longest stretch that finishes is 20s to 30s.
      The worst start is 0s.

      Starts
          0s: held up
          10s: reversed
          20s to 30s: finishes in 5s at most

      Holding up the patch
          backup in read: 2 starts

      Holding up the reversal
          scan in read: 1 start

      Killed
          scan: 3 starts
          backup: 2 starts
          web/worker: 2 starts

      With --patch-at 0s
      The patch hasn't finished after 8s: it's held up by 1 task.
      The reversal hasn't finished after 600s: it's held up by 1 task.

      Patching, from 0s to 8s
              6 on the old code at the start
              0 forked on it
              2 switched at once
              0 switched later
              0 exited without switching
              3 killed
              1 still on the old code, so it's kept

        Last to leave the old code
          web/worker (forked at 0s): killed at 5s
              longest delay: running for 5s in read (s.txt:8)
          web/worker (forked at 0s): killed at 5s
              longest delay: running for 5s in read (s.txt:8)
          web/worker (forked at 0s): killed at 5s
              longest delay: running for 5s in read (s.txt:8)

        Holdouts, with * on replaced routines
          backup: blocked until 19s (s.txt:15), killed but not yet dead
            * read (old)

      Reversing, from 8s to 608s
              2 on the new code at the start
              0 forked on it
              1 switched at once
              0 switched later
              0 exited without switching
              1 still on the new code, so it's kept

        Holdouts, with * on replaced routines
          scan: blocked until 3601s (s.txt:3)
            * read (new)

      """,
  }
}

fn options_for(plan: Plan) -> Text {
  var options = "--patch-at {plan.patch_at}us --limit {plan.limit}us --slowest {plan.slowest}"
  options.add(" --nudge-every {plan.nudge_every else 0}us")
  if plan.reverse_after is some(delay) { options.add(" --reverse-after {delay}us") }
  if plan.kill is some(kill) {
    for name in kill.names.value { options.add(" --kill {name}") }
    options.add(" --kill-after {kill.after}us")
  }

  options
}

test "the command's output and exit code agree with the model" with scenarios {
  set_time_limit(120s)
  has_kill = each(false, true)
  with_tool(() => {
    var endings = Set<List<Bool>>()
    for seed in 0..150 {
      var rng = random.new(seed)
      world = random_world(edit rng)
      plan = plan_for(edit rng, world, has_kill)
      write_file("s", world.text())
      result = run_command("s {options_for(plan)}")
      if world.new_code.is_empty() {
        expect result == refusal("there's no patch, as none of the files has a `replace`")
        continue
      }

      summaries = model.modeled(world, plan)
      ending = summaries.map(summary => summary.is_released)
      endings.add(ending)
      expect result == CommandResult {
        exit_code: match ending {
          [true] => 0
          [false, true] => 3
          else => 1
        },
        stdout: expected_report(world, plan, summaries, result.stdout),
      }
    }

    expect endings.size == 4
  })
}

test "a window agrees with the model, and ends as its worst start does alone" with scenarios {
  set_time_limit(120s)
  has_kill = each(false, true)
  with_tool(() => {
    var outcomes = Set<Text>()
    for seed in 0..100 {
      var rng = random.new(seed)
      world = random_world(edit rng)
      if world.new_code.is_empty() { continue }
      plan = plan_for(edit rng, world, has_kill)
      (length, step) = (rng.below(25), rng.between(1, 6))
      write_file("s", world.text())
      result = run_command("s {options_for(plan)} --window {length}us --step {step}us")

      starts = modeled_starts(world, plan, length, step)
      worst = worst_of(starts)
      outcomes.add(worst.outcome)
      alone = run_command("s {options_for(worst.plan)}")
      expect result == CommandResult {
        exit_code: alone.exit_code,
        stdout: expected_window_report(world, starts, result.stdout),
      }

      expect result.stdout.ends_with(alone.stdout)
      expect (result.exit_code == 0) == starts.all(start => start.summaries[0].is_released)
    }

    expect outcomes.size == 4
  })
}

const demo: [(Str, [u8])] = embed "../demo/"

test "the demo does what README.md says" with scenarios {
  scenarios.run(main, autostart: false, files: demo, () => {
    stuck = run_command("kernel.txt tasks.txt journal-fix.txt")
    expect stuck.exit_code == 1
    expect stuck.stdout.contains("journal: blocked until 600.04s (tasks.txt:40), will never switch")

    finished = run_command("kernel.txt tasks.txt read-fix.txt --patch-at 30s")
    expect finished.exit_code == 0
    expect finished.stdout.starts_with("The patch finishes in 22.000004s.")

    reversed = run_command("kernel.txt tasks.txt read-fix.txt journal-fix.txt --reverse-after 45s")
    expect reversed.exit_code == 3
      and reversed.stdout.contains("The reversal finishes in 27.000005s.")

    read_fix = "kernel.txt tasks.txt read-fix.txt"
    expect run_command(read_fix).stdout.starts_with("The patch finishes in 15s.")
    expect run_command("{read_fix} --patch-at 20s").stdout.starts_with("The patch finishes in 32.0")
    expect run_command("{read_fix} --patch-at 21s --limit 30s").exit_code == 1

    kill = "--kill cron/backup --kill card-gateway --kill-after 5s"
    expect run_command("{read_fix} --patch-at 20s {kill}").stdout.starts_with("""
      The patch finishes in 32.000004s.

      Patching, from 20s to 52.000004s
              5 on the old code at the start
              0 forked on it
              2 switched at once
              1 switched later
              0 exited without switching
              2 killed
              0 still on the old code, so it's released

        Last to leave the old code
          cron/backup (forked at 20s): killed at 52.000004s
              longest delay: blocked for 32s in rpc_wait (tasks.txt:30)
          card-gateway: killed at 25s
              longest delay: asleep for 5s in sk_wait_data (tasks.txt:16)
      """)

    expect run_command("{read_fix} --patch-at 20s {kill} --limit 30s").stdout.contains(
      "(forked at 20s): blocked until 52.000004s (tasks.txt:30), killed but not yet dead\n"
    )
    expect run_command("{read_fix} --patch-at 20s {kill} --window 1m --step 5s").stdout
      .contains("\nKilled\n    card-gateway: 13 starts\n    cron/backup: 13 starts\n\n")

    window = run_command("{read_fix} --window 1m --step 5s --limit 30s")
    expect window.exit_code == 1
    expect window.stdout.starts_with("""
      The patch finishes from 10 of 13 starts.
      The longest stretch that finishes is 0s to 15s.
      The worst start is 20s.

      Starts
          0s to 15s: finishes in 15s at most
          20s: held up
          25s to 35s: finishes in 27.000004s at most
          40s: held up
          45s to 55s: finishes in 27.000004s at most
          60s: held up

      Holding up the patch
          cron/backup in vfs_read: 3 starts

      With --patch-at 20s
      The patch hasn't finished after 30s: it's held up by 1 task.
      """)
  })
}
