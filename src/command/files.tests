// What a scenario's files may hold. refusals.tests has what they may not.
import server/scenarios { CommandResult, run_command, write_file }
import ./tool { run_scenario, with_tool }

test "files may come in any order, and their lines may end in CR LF" with scenarios {
  tasks = """
    # The night shift
    task pool
      call sys_read
        call read
          repeat 3
            fork worker
              sleep forever

    """
  with_tool(() => {
    write_file("tasks.txt", tasks.replace("\n", "\r\n"))
    write_file("fix.txt", "replace read\n")
    write_file("kernel.txt", "routine sys_read calls read\n")
    expect run_command("tasks.txt fix.txt kernel.txt --nudge-every 0s --limit 1m")
      == CommandResult {
        exit_code: 1,
        stdout: """
          The patch will never finish: after 60s it's held up by 3 tasks, and 3 will never switch.

          Patching, from 0s to 60s
                  3 on the old code at the start
                  0 forked on it
                  0 switched at once
                  0 switched later
                  0 exited without switching
                  3 still on the old code, so it's kept

            Holdouts, with * on replaced routines
              3 x pool/worker (forked at 0s): asleep forever (tasks.txt:7), will never switch
                * read (old)
                  sys_read

          """,
      }
  })
}

test "a time is rounded down to the microsecond" with scenarios {
  scenario = """
    routine read
    replace read
    task disk
      call read
        repeat 1500
          block 1900ns
    """
  expect run_scenario(scenario, "--slowest 0") == CommandResult {
    stdout: """
      The patch finishes in 1.5ms.

      Patching, from 0s to 1.5ms
              1 on the old code at the start
              0 forked on it
              0 switched at once
              1 switched later
              0 exited without switching
              0 still on the old code, so it's released

      """,
  }
}

test "a script's top level may call a helper that only a `replace` line names" with scenarios {
  scenario = """
    routine read
    replace read calls check
      call check
    task probe
      call check
        block 1h
    """
  expect run_scenario(scenario) == CommandResult {
    stdout: """
      The patch finishes in 0s.
      Not rehearsed, as no task calls the old code: read

      Patching, from 0s to 0s
              1 on the old code at the start
              0 forked on it
              1 switched at once
              0 switched later
              0 exited without switching
              0 still on the old code, so it's released

      """,
  }
}
