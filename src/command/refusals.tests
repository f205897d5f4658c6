// Files and options that get an error, and no verdict.
import server/scenarios { run_command, write_file }
import ./tool { reader, refusal, rehearse, run_scenario, with_tool }

test "bad input exits with 2, and gives no verdict" with scenarios {
  with_tool(() => {
    expect run_command("x") == refusal(`"x": no such file or folder`)
    expect rehearse("task t\n call x") == refusal("tasks:2: x isn't in the call graph")
    expect run_command("").exit_code == 2
    expect rehearse(reader, "--limit=-1s")
      == refusal("--limit has to be a length of time, such as 250ms, 30s or 1h30m (see --help)")
    expect run_command("--help").stdout.contains("usage")
  })
}

test "a scenario with no patch or no tasks gets no verdict" with scenarios {
  with_tool(() => {
    write_file("tasks", reader)
    expect run_command("kernel tasks")
      == refusal("there's no patch, as none of the files has a `replace`")
    expect run_command("kernel patch") == refusal("none of the files has a `task`")
  })
}

test "a misspelled patch is refused, even if it calls the same misspelling" with scenarios {
  scenario = "routine read\nreplace raed calls raed\ntask mount\n  call read\n    block forever\n"
  expect run_scenario(scenario) == refusal("s.txt:2: raed isn't in the call graph")
}

test "a file whose lines end in CR alone isn't taken for one long comment" with scenarios {
  with_tool(() => {
    write_file("more", "# The night shift\rtask stuck\r call vfs_read\r  block forever\r")
    expect rehearse(reader, "more") == refusal("more:1: a line has to end with LF or CR LF")
  })
}

test "an endless loop is refused if it takes no time on the new code" with scenarios {
  scenario = """
    routine read
      sleep 1s
    replace read
    task poller
      repeat forever
        call read
    """
  expect run_scenario(scenario)
    == refusal("s.txt:5: this repeats forever in no time, so it needs a run, sleep or block")
}

test "a reversal can't come after the limit" with scenarios {
  with_tool(() => {
    expect rehearse(reader, "--reverse-after 11m")
      == refusal("--reverse-after is longer than --limit (see --help)")
  })
}

test "a step needs a window and at least 1us, and there are a million starts at most"
    with scenarios {
  with_tool(() => {
    for step in ["5s", "1s", "0s"] {
      expect rehearse(reader, "--step {step}") == refusal("--step needs --window (see --help)")
    }

    expect rehearse(reader, "--window 0s --step 0s")
      == refusal("--step has to be at least 1us (see --help)")
    expect rehearse(reader, "--window 0s --step 0.9us")
      == refusal("--step has to be a length of time, such as 250ms, 30s or 1h30m (see --help)")

    for window in ["1s --step 1us", "1000000s", "320000000h --step 1us"] {
      expect rehearse(reader, "--window {window}")
        == refusal("--window and --step give more than 1,000,000 starts (see --help)")
    }

    expect rehearse(reader, "--window=-1s")
      == refusal("--window has to be a length of time, such as 250ms, 30s or 1h30m (see --help)")
  })
}

test "a kill needs both options, a time, and names that the scenario gives" with scenarios {
  tasks = "task cron\n sleep 20s\n fork backup\n  call vfs_read\n   block 32s\n   run 1h\n sleep 1h"
  with_tool(() => {
    expect rehearse(tasks, "--kill cron") == refusal("--kill needs --kill-after (see --help)")
    for time in ["10s", "0s"] {
      expect rehearse(tasks, "--kill-after {time}")
        == refusal("--kill-after needs --kill (see --help)")
    }

    expect rehearse(tasks, "--kill cron --kill-after 0s")
      == refusal("--kill-after has to be at least 1us (see --help)")

    for name in ["backup", "cron/", "Cron", "vfs_read", "cron,cron/backup"] {
      for window in ["", "--window 5s"] {
        expect rehearse(tasks, "--kill cron --kill {name} --kill-after 10s {window}")
          == refusal("can't kill {name}, as no `task` or `fork` line gives that name")
      }
    }

    // A name may be given twice, and its task needn't ever start.
    expect rehearse(tasks, "--kill cron/backup --kill cron/backup --kill-after 1us").exit_code == 0
  })
}
