// The examples in README.md.
import server/scenarios { read_file, run_command, write_file }
import ../main

const demo: [(Str, [u8])] = embed "../../demo/"

test "the demo does what README.md says" with scenarios {
  scenarios.run(main.main, autostart: false, files: demo, () => {
    stuck = run_command("kernel.txt tasks.txt journal-fix.txt")
    expect stuck.exit_code == 1
    expect stuck.stdout.contains("journal: blocked until 600.04s (tasks.txt:40), will never switch")

    finished = run_command("kernel.txt tasks.txt read-fix.txt --patch-at 30s")
    expect finished.exit_code == 0
    expect finished.stdout.starts_with("The patch finishes in 22.000004s.")

    reversed = run_command("kernel.txt tasks.txt read-fix.txt journal-fix.txt --reverse-after 45s")
    expect reversed.exit_code == 3
      and reversed.stdout.contains("The reversal finishes in 27.000005s.")

    read_fix = "kernel.txt tasks.txt read-fix.txt"
    expect run_command(read_fix).stdout.starts_with("The patch finishes in 15s.")
    expect run_command("{read_fix} --patch-at 20s").stdout.starts_with("The patch finishes in 32.0")
    expect run_command("{read_fix} --patch-at 21s --limit 30s").exit_code == 1

    kill = "--kill cron/backup --kill card-gateway --kill-after 5s"
    expect run_command("{read_fix} --patch-at 20s {kill}").stdout.starts_with("""
      The patch finishes in 32.000004s.

      Patching, from 20s to 52.000004s
              5 on the old code at the start
              0 forked on it
              2 switched at once
              1 switched later
              0 exited without switching
              2 killed
              0 still on the old code, so it's released

        Last to leave the old code
          cron/backup (forked at 20s): killed at 52.000004s
              longest delay: blocked for 32s in rpc_wait (tasks.txt:30)
          card-gateway: killed at 25s
              longest delay: asleep for 5s in sk_wait_data (tasks.txt:16)
      """)

    expect run_command("{read_fix} --patch-at 20s {kill} --limit 30s").stdout.contains(
      "(forked at 20s): blocked until 52.000004s (tasks.txt:30), killed but not yet dead\n"
    )
    expect run_command("{read_fix} --patch-at 20s {kill} --window 1m --step 5s").stdout
      .contains("\nKilled\n    card-gateway: 13 starts\n    cron/backup: 13 starts\n\n")

    window = run_command("{read_fix} --window 1m --step 5s --limit 30s")
    expect window.exit_code == 1
    expect window.stdout.starts_with("""
      The patch finishes from 10 of 13 starts.
      The longest stretch that finishes is 0s to 15s.
      The worst start is 20s.

      Starts
          0s to 15s: finishes in 15s at most
          20s: held up
          25s to 35s: finishes in 27.000004s at most
          40s: held up
          45s to 55s: finishes in 27.000004s at most
          60s: held up

      Holding up the patch
          cron/backup in vfs_read: 3 starts

      With --patch-at 20s
      The patch hasn't finished after 30s: it's held up by 1 task.
      """)
  })
}

test "the demo's journal fix passes if its tasks are cut short, as README.md warns" with scenarios {
  scenarios.run(main.main, autostart: false, files: demo, () => {
    tasks = read_file("tasks.txt") else panic("the demo has tasks.txt")
    write_file("cut.txt", tasks.lines().first_items(34).join("\n"))
    passed = run_command("kernel.txt cut.txt journal-fix.txt")
    expect passed.exit_code == 0 and passed.stdout.starts_with("The patch finishes in 0s.\n\n")
  })
}
