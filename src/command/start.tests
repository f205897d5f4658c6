// A patch and its reversal, from one start and with no kill.
import server/scenarios { CommandResult, start_command, write_file }
import ./tool { reader, rehearse, run_scenario, with_tool }

test "a patch that finishes" with scenarios {
  with_tool(() => {
    expect rehearse(reader, "--patch-at 30s") == CommandResult {
      stdout: """
        The patch finishes in 60.000004s.

        Patching, from 30s to 90.000004s
                2 on the old code at the start
                0 forked on it
                1 switched at once
                1 switched later
                0 exited without switching
                0 still on the old code, so it's released

          Last to leave the old code
            backup: switched at 90.000004s
                longest delay: blocked for 60.000004s in nfs_wait (tasks:7)

        """,
    }
  })
}

test "a patch that's held up" with scenarios {
  with_tool(() => {
    expect rehearse(reader, "--limit 1m") == CommandResult {
      exit_code: 1,
      stdout: """
        The patch hasn't finished after 60s: it's held up by 1 task.

        Patching, from 0s to 60s
                2 on the old code at the start
                0 forked on it
                1 switched at once
                0 switched later
                0 exited without switching
                1 still on the old code, so it's kept

          Holdouts, with * on replaced routines
            backup: blocked until 90.000004s (tasks:7)
                nfs_wait
              * vfs_read (old)
                sys_read

        """,
    }
  })
}

test "a patch that can never finish says so" with scenarios {
  with_tool(() => {
    result = rehearse(
      reader + "\ntask poller\n call vfs_read\n  repeat forever\n   sleep 7s",
      "--limit 20s",
    )
    expect result.exit_code == 1
    expect result.stdout.starts_with(
      "The patch will never finish: after 20s it's held up by 2 tasks, and 1 will never switch.\n"
    )
    expect result.stdout.contains("backup: blocked until 90.000004s (tasks:7)\n")
    expect result.stdout.contains("poller: asleep until 22s (tasks:11), will never switch\n")
  })
}

test "sleepers are nudged every 15s, unless the options say otherwise" with scenarios {
  with_tool(() => {
    sleeper = reader.replace("block", "sleep")
    nudged = rehearse(sleeper).stdout
    expect nudged.starts_with("The patch finishes in 15s.")
    expect nudged.contains("  Nudges cut short 1 sleep.\n")
    expect nudged.contains("backup: switched at 15s, after 1 nudge\n")
    expect rehearse(sleeper, "--nudge-every 2s").stdout.starts_with("The patch finishes in 2s.")
    expect rehearse(sleeper, "--nudge-every 0s").stdout.starts_with("The patch finishes in 90.0")
  })
}

test "an endless sleep is only called stuck if no nudge will ever come" with scenarios {
  with_tool(() => {
    sleeper = "task t\n call vfs_read\n  sleep forever"
    early = rehearse(sleeper, "--limit 10s").stdout
    expect early.starts_with("The patch hasn't finished after 10s: it's held up by 1 task.\n")
    expect early.contains("t: asleep forever (tasks:3)\n")
    expect rehearse(sleeper, "--limit 15s").stdout.starts_with("The patch finishes in 15s.\n")

    unnudged = rehearse(sleeper, "--limit 10s --nudge-every 0s").stdout
    expect unnudged.starts_with("The patch will never finish: after 10s")
    expect unnudged.contains("t: asleep forever (tasks:3), will never switch\n")
  })
}

test "a reversal that finishes, one that's held up, and one that comes too late" with scenarios {
  with_tool(() => {
    reversed = rehearse(reader, "--reverse-after 10s")
    expect reversed.exit_code == 3
    expect reversed.stdout.lines()[..2] == [
      "The patch hasn't finished after 10s: it's held up by 1 task.",
      "The reversal finishes in 0s.",
    ]
    expect reversed.stdout.contains(
      "Reversing, from 10s to 10s\n        1 on the new code at the start"
    )

    held = rehearse(reader + "\ntask t\n run 1s\n call vfs_read\n  block 1h", "--reverse-after 10s")
    expect held.exit_code == 1
    expect held.stdout.ends_with(
      "t: blocked until 3601.000006s (tasks:11)\n      * vfs_read (new)\n"
    )

    late = rehearse(reader, "--reverse-after 2m")
    expect late.exit_code == 0 and late.stdout.contains("There's no reversal after 120s")
  })
}

// The server switches during the patch, and its requests then hang on the new code.
const late_server = """
  routine read
  replace read
  task init
    call read
      run 1s
      fork server
        unwind
        repeat forever
          run 2s
          fork request
            call read
              block forever
      block 9s
  """

test "the children of a child that has switched can hold up a reversal" with scenarios {
  expect run_scenario(late_server, "--reverse-after 5s --limit 30s") == CommandResult {
    exit_code: 1,
    stdout: """
      The patch hasn't finished after 5s: it's held up by 1 task.
      The reversal will never finish: after 30s it's held up by 2 tasks, and 2 will never switch.

      Patching, from 0s to 5s
              1 on the old code at the start
              1 forked on it
              0 switched at once
              1 switched later
              0 exited without switching
              1 still on the old code, so it's kept

        Holdouts, with * on replaced routines
          init: blocked until 10s (s.txt:13)
            * read (old)

      Reversing, from 5s to 35s
              3 on the new code at the start
              0 forked on it
              1 switched at once
              0 switched later
              0 exited without switching
              2 still on the new code, so it's kept

        Holdouts, with * on replaced routines
          init/server/request (forked at 3s): blocked forever (s.txt:12), will never switch
            * read (new)
          init/server/request (forked at 5s): blocked forever (s.txt:12), will never switch
            * read (new)

      """,
  }
}

test "those children hold up nothing if the patch finishes just when it would be reversed"
    with scenarios {
  expect run_scenario(late_server, "--reverse-after 10s --limit 30s") == CommandResult {
    stdout: """
      The patch finishes in 10s.
      There's no reversal after 10s, as the old code has been released by then.

      Patching, from 0s to 10s
              1 on the old code at the start
              1 forked on it
              0 switched at once
              2 switched later
              0 exited without switching
              0 still on the old code, so it's released

        Last to leave the old code
          init: switched at 10s
              longest delay: blocked for 9s in read (s.txt:13)

      """,
  }
}

test "a child is named after its parent, and identical holdouts are counted" with scenarios {
  with_tool(() => {
    report = rehearse("task pool\n call vfs_read\n  repeat 64\n   fork worker\n    run 1h").stdout
    expect report.contains("it's held up by 64 tasks.")
    expect report.ends_with(
      "    64 x pool/worker (forked at 4us): running until 3600.000004s (tasks:5)\n"
        + "      * vfs_read (old)\n"
    )
  })
}

test "only the slowest are listed, the latest first" with scenarios {
  with_tool(() => {
    tasks = [2, 4, 1, 3].map(n => "task t{n}\n call vfs_read\n  fork c\n   run {n}s\n").join("")
    expect rehearse(tasks, "--slowest 2").stdout.lines().filter(line => line.contains(": exited"))
      == [
        "    t4/c (forked at 4us): exited at 4.000004s",
        "    t3/c (forked at 4us): exited at 3.000004s",
      ]
    expect not rehearse(tasks, "--slowest 0").stdout.contains("Last to leave")
  })
}

test "ten are listed by default, and ties go by the scenario and then by fork time" with scenarios {
  with_tool(() => {
    // The first nudge wakes them all.
    tasks = "task z\n call vfs_read\n  repeat 8\n   run 1s\n   fork c\n    sleep 1h\n  sleep 1h\n"
      + ["b", "a"].map(name => "task {name}\n call vfs_read\n  sleep 1h\n").join("")
    listed = rehearse(tasks).stdout.lines().filter(line => line.ends_with("at 15s, after 1 nudge"))
    expect listed.map(line => line.cut(':').0.trim()).join(", ")
      == "z, {[1, 2, 3, 4, 5, 6, 7, 8].map(n => "z/c (forked at {n}.000004s)").join(", ")}, b"
  })
}

test "a replaced routine that no task reaches is pointed out" with scenarios {
  with_tool(() => {
    tasks = "replace pipe_wait\nreplace nfs_wait\nroutine a calls vfs_read\n call vfs_read\ntask t\n fork c\n  call a"
    expect rehearse(tasks).stdout.lines()[1]
      == "Not rehearsed, as no task calls the old code: nfs_wait, pipe_wait"
  })
}

test "a reader that goes away ends the tool with 141" with scenarios {
  with_tool(() => {
    write_file("tasks", reader)
    process = start_command("kernel patch tasks")
    process.close_output()
    expect process.wait_for_exit(1m) == 141
  })
}
