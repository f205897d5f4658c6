// These tests run the real main on a simulated machine.
import random
import server/scenarios { CommandResult, run_command, start_command, write_file }
import ./model
import ./model_report { expected_report }
import ./worlds { random_plan, random_world }

const kernel = """
  routine sys_read calls vfs_read
  routine vfs_read calls nfs_wait pipe_wait
    run 4us
  """

const patch = """
  replace vfs_read calls check_bounds
    call check_bounds
    run 6us
  """

// Rehearses the patch above with these tasks.
fn rehearse(tasks: Str, options: Str = "") -> CommandResult {
  write_file("tasks", tasks)
  run_command("kernel patch tasks {options}".trim())
}

fn with_tool(scene: fn()) {
  scenarios.run(main, autostart: false, files: [("kernel", kernel), ("patch", patch)], scene)
}

const reader = """
  task cron
    sleep forever
  task backup
    call sys_read
      call vfs_read
        call nfs_wait
          block 90s
  """

test "a patch that finishes" with scenarios {
  with_tool(() => {
    expect rehearse(reader, "--patch-at 30s") == CommandResult {
      stdout: """
        The patch finishes in 60.000004s.

        Patching, from 30s to 90.000004s
                2 on the old code at the start
                0 forked on it
                1 switched at once
                1 switched later
                0 exited without switching
                0 still on the old code, so it's released

          Last to leave the old code
            backup: switched at 90.000004s
                longest delay: blocked for 60.000004s in nfs_wait (tasks:7)

        """,
    }
  })
}

test "a patch that's held up" with scenarios {
  with_tool(() => {
    expect rehearse(reader, "--limit 1m") == CommandResult {
      exit_code: 1,
      stdout: """
        The patch hasn't finished after 60s: it's held up by 1 task.

        Patching, from 0s to 60s
                2 on the old code at the start
                0 forked on it
                1 switched at once
                0 switched later
                0 exited without switching
                1 still on the old code, so it's kept

          Holdouts, with * on replaced routines
            backup: blocked until 90.000004s (tasks:7)
                nfs_wait
              * vfs_read (old)
                sys_read

        """,
    }
  })
}

test "sleepers are nudged every 15s, unless the options say otherwise" with scenarios {
  with_tool(() => {
    sleeper = reader.replace("block", "sleep")
    nudged = rehearse(sleeper).stdout
    expect nudged.starts_with("The patch finishes in 15s.")
    expect nudged.contains("  Nudges cut short 1 sleep.\n")
    expect nudged.contains("backup: switched at 15s, after 1 nudge\n")
    expect rehearse(sleeper, "--nudge-every 2s").stdout.starts_with("The patch finishes in 2s.")
    expect rehearse(sleeper, "--nudge-every 0s").stdout.starts_with("The patch finishes in 90.0")
  })
}

test "a child is named after its parent, and identical holdouts are counted" with scenarios {
  with_tool(() => {
    report = rehearse("task pool\n call vfs_read\n  repeat 64\n   fork worker\n    run 1h").stdout
    expect report.contains("it's held up by 64 tasks.")
    expect report.ends_with(
      "    64 x pool/worker (forked at 4us): running until 3600.000004s (tasks:5)\n"
        + "      * vfs_read (old)\n"
    )
  })
}

test "a reversal that finishes, one that's held up, and one that comes too late" with scenarios {
  with_tool(() => {
    reversed = rehearse(reader, "--reverse-after 10s")
    expect reversed.exit_code == 3
    expect reversed.stdout.lines()[..2] == [
      "The patch hasn't finished after 10s: it's held up by 1 task.",
      "The reversal finishes in 0s.",
    ]
    expect reversed.stdout.contains(
      "Reversing, from 10s to 10s\n        1 on the new code at the start"
    )

    held = rehearse(reader + "\ntask t\n run 1s\n call vfs_read\n  block 1h", "--reverse-after 10s")
    expect held.exit_code == 1
    expect held.stdout.ends_with(
      "t: blocked until 3601.000006s (tasks:11)\n      * vfs_read (new)\n"
    )

    late = rehearse(reader, "--reverse-after 2m")
    expect late.exit_code == 0 and late.stdout.contains("There's no reversal after 120s")

    expect rehearse(reader, "--reverse-after 11m")
      == refusal("--reverse-after is longer than --limit (see --help)")
  })
}

test "a patch that can never finish says so" with scenarios {
  with_tool(() => {
    result = rehearse(
      reader + "\ntask poller\n call vfs_read\n  repeat forever\n   sleep 7s",
      "--limit 20s",
    )
    expect result.exit_code == 1
    expect result.stdout.starts_with(
      "The patch will never finish: after 20s it's held up by 2 tasks, and 1 will never switch.\n"
    )
    expect result.stdout.contains("backup: blocked until 90.000004s (tasks:7)\n")
    expect result.stdout.contains("poller: asleep until 22s (tasks:11), will never switch\n")
  })
}

test "an endless sleep is only called hopeless if no nudge will ever come" with scenarios {
  with_tool(() => {
    sleeper = "task t\n call vfs_read\n  sleep forever"
    early = rehearse(sleeper, "--limit 10s").stdout
    expect early.starts_with("The patch hasn't finished after 10s: it's held up by 1 task.\n")
    expect early.contains("t: asleep forever (tasks:3)\n")
    expect rehearse(sleeper, "--limit 15s").stdout.starts_with("The patch finishes in 15s.\n")

    unnudged = rehearse(sleeper, "--limit 10s --nudge-every 0s").stdout
    expect unnudged.starts_with("The patch will never finish: after 10s")
    expect unnudged.contains("t: asleep forever (tasks:3), will never switch\n")
  })
}

test "only the slowest are listed, the latest first" with scenarios {
  with_tool(() => {
    tasks = [2, 4, 1, 3].map(n => "task t{n}\n call vfs_read\n  fork c\n   run {n}s\n").join("")
    expect rehearse(tasks, "--slowest 2").stdout.lines().filter(line => line.contains(": exited"))
      == [
        "    t4/c (forked at 4us): exited at 4.000004s",
        "    t3/c (forked at 4us): exited at 3.000004s",
      ]
    expect not rehearse(tasks, "--slowest 0").stdout.contains("Last to leave")
  })
}

test "ten are listed by default, and ties go by the scenario and then by fork time" with scenarios {
  with_tool(() => {
    // The first nudge wakes them all.
    tasks = "task z\n call vfs_read\n  repeat 8\n   run 1s\n   fork c\n    sleep 1h\n  sleep 1h\n"
      + ["b", "a"].map(name => "task {name}\n call vfs_read\n  sleep 1h\n").join("")
    listed = rehearse(tasks).stdout.lines().filter(line => line.ends_with("at 15s, after 1 nudge"))
    expect listed.map(line => line.cut(':').0.trim()).join(", ")
      == "z, {[1, 2, 3, 4, 5, 6, 7, 8].map(n => "z/c (forked at {n}.000004s)").join(", ")}, b"
  })
}

test "a replaced routine that no task reaches is pointed out" with scenarios {
  with_tool(() => {
    tasks = "replace pipe_wait\nreplace nfs_wait\nroutine a calls vfs_read\n call vfs_read\ntask t\n fork c\n  call a"
    expect rehearse(tasks).stdout.lines()[1]
      == "Not rehearsed, as no task calls the old code: nfs_wait, pipe_wait"
  })
}

fn refusal(message: Str) -> CommandResult {
  CommandResult { exit_code: 2, stderr: "rehearse: {message}\n" }
}

test "bad input exits with 2, and gives no verdict" with scenarios {
  with_tool(() => {
    expect run_command("x") == refusal(`"x": no such file or folder`)
    expect rehearse("task t\n call x") == refusal("tasks:2: x isn't in the call graph")
    expect run_command("").exit_code == 2
    expect rehearse(reader, "--limit=-1s")
      == refusal("--limit has to be a length of time, such as 250ms, 30s or 1h30m (see --help)")
    expect run_command("--help").stdout.contains("usage")
  })
}

test "a file whose lines end in CR alone isn't taken for one long comment" with scenarios {
  with_tool(() => {
    write_file("more", "# The night shift\rtask stuck\r call vfs_read\r  block forever\r")
    expect rehearse(reader, "more") == refusal("more:1: a line has to end with LF or CR LF")
  })
}

test "a reader that goes away ends the tool with 141" with scenarios {
  with_tool(() => {
    write_file("tasks", reader)
    process = start_command("kernel patch tasks")
    process.close_output()
    expect process.wait_for_exit(1m) == 141
  })
}

test "a scenario with no patch or no tasks gets no verdict" with scenarios {
  with_tool(() => {
    write_file("tasks", reader)
    expect run_command("kernel tasks")
      == refusal("there's no patch, as none of the files has a `replace`")
    expect run_command("kernel patch") == refusal("none of the files has a `task`")
  })
}

fn options_for(plan: Plan) -> Text {
  var options = "--patch-at {plan.patch_at}us --limit {plan.limit}us --slowest {plan.slowest}"
  options.add(" --nudge-every {plan.nudge_every else 0}us")
  if plan.reverse_after is some(delay) { options.add(" --reverse-after {delay}us") }
  options
}

test "the command's output and exit code agree with the model" with scenarios {
  set_time_limit(120s)
  with_tool(() => {
    var endings = Set<List<Bool>>()
    for seed in 0..150 {
      var rng = random.new(seed)
      world = random_world(edit rng)
      plan = random_plan(edit rng)
      write_file("s", world.text())
      result = run_command("s {options_for(plan)}")
      if world.new_code.is_empty() {
        expect result == refusal("there's no patch, as none of the files has a `replace`")
        continue
      }

      summaries = model.modeled(world, plan)
      ending = summaries.map(summary => summary.is_released)
      endings.add(ending)
      expect result == CommandResult {
        exit_code: match ending {
          [true] => 0
          [false, true] => 3
          else => 1
        },
        stdout: expected_report(world, plan, summaries, result.stdout),
      }
    }

    expect endings.size == 4
  })
}

const demo: [(Str, [u8])] = embed "../demo/"

test "the demo does what README.md says" with scenarios {
  scenarios.run(main, autostart: false, files: demo, () => {
    stuck = run_command("kernel.txt tasks.txt journal-fix.txt")
    expect stuck.exit_code == 1
    expect stuck.stdout.contains("journal: blocked until 600.04s (tasks.txt:40), will never switch")

    finished = run_command("kernel.txt tasks.txt read-fix.txt --patch-at 30s")
    expect finished.exit_code == 0
    expect finished.stdout.starts_with("The patch finishes in 22.000004s.")

    reversed = run_command("kernel.txt tasks.txt read-fix.txt journal-fix.txt --reverse-after 45s")
    expect reversed.exit_code == 3
      and reversed.stdout.contains("The reversal finishes in 27.000005s.")
  })
}
