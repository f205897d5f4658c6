#!/bin/sh
# Checks that the built program, $PROGRAM, spends no time on tasks that can't change its report.
set -eu
cp "$(dirname "$0")"/../demo/*.txt .

# Takes the exit code and the arguments, and the report on standard input. Each run needs well under
# a second, and would take a minute or more if those tasks were followed.
expect_report() {
  expected_code=$1
  shift
  code=0
  timeout 15 "$PROGRAM" "$@" > out || code=$?
  [ "$code" = "$expected_code" ] || { echo "$*: exit code $code, where 124 is a timeout"; exit 1; }
  diff - out
}

# A window with a reversal, beside a server that calls no routine.
cat > web.txt <<END
task web
  repeat forever
    run 1ms
    fork request
      run 5ms
END
expect_report 3 kernel.txt tasks.txt journal-fix.txt web.txt --window 4h --reverse-after 5m <<END
The patch finishes from 0 of 14,401 starts.
The worst start is 0s.

Starts
    0s to 14400s: reversed

Holding up the patch
    journal in kjournald: 14,401 starts

With --patch-at 0s
The patch will never finish: after 300s it's held up by 1 task, and 1 will never switch.
The reversal finishes in 0s.

Patching, from 0s to 300s
        5 on the old code at the start
        0 forked on it
        4 switched at once
        0 switched later
        0 exited without switching
        1 still on the old code, so it's kept
  Nudges cut short 20 sleeps.

  Holdouts, with * on replaced routines
    journal: blocked until 300.04s (tasks.txt:40), will never switch
        io_schedule
        commit_transaction
      * kjournald (old)
        kthread

Reversing, from 300s to 300s
       11 on the new code at the start
        0 forked on it
       11 switched at once
        0 switched later
        0 exited without switching
        0 still on the new code, so it's released
END

# A holdout whose children leave at once, and fork commands that call no routine.
cat > sshd.txt <<END
routine accept
replace accept
task sshd
  call accept
    repeat forever
      block 1s
      fork session
        unwind
        repeat 6000
          run 100ms
          fork command
            run 1ms
END
expect_report 1 sshd.txt --window 1h <<END
The patch finishes from 0 of 3,601 starts.
The worst start is 0s.

Starts
    0s to 3600s: stuck

Holding up the patch
    sshd in accept: 3,601 starts

With --patch-at 0s
The patch will never finish: after 600s it's held up by 1 task, and 1 will never switch.

Patching, from 0s to 600s
        1 on the old code at the start
      600 forked on it
        0 switched at once
      600 switched later
        0 exited without switching
        1 still on the old code, so it's kept

  Holdouts, with * on replaced routines
    sshd: blocked until 601s (sshd.txt:6), will never switch
      * accept (old)
END

# A server that only forks after the patch has finished.
cat > mount.txt <<END
routine mount
replace mount
task init
  call mount
    block 10m
    fork server
      unwind
      repeat forever
        run 100us
        fork request
          run 1ms
END
expect_report 0 mount.txt --limit 1h --window 10m <<END
The patch finishes from 601 of 601 starts.
The longest stretch that finishes is 0s to 600s.
The worst start is 0s.

Starts
    0s to 600s: finishes in 600s at most

With --patch-at 0s
The patch finishes in 600s.

Patching, from 0s to 600s
        1 on the old code at the start
        1 forked on it
        0 switched at once
        2 switched later
        0 exited without switching
        0 still on the old code, so it's released

  Last to leave the old code
    init: switched at 600s
        longest delay: blocked for 600s in mount (mount.txt:5)
END

# A late window, after idle tasks have built up.
cat > leak.txt <<END
task monitor
  repeat forever
    sleep 1m
    fork probe
      block forever
END
expect_report 0 kernel.txt tasks.txt read-fix.txt leak.txt --window 8h --patch-at 180d <<END
The patch finishes from 28,801 of 28,801 starts.
The longest stretch that finishes is 15552000s to 15580800s.
The worst start is 15552000s.

Starts
    15552000s to 15580800s: finishes in 32.000004s at most

With --patch-at 15552000s
The patch finishes in 32.000004s.

Patching, from 15552000s to 15552032.000004s
  259,207 on the old code at the start
        0 forked on it
  259,203 switched at once
        4 switched later
        0 exited without switching
        0 still on the old code, so it's released

  Last to leave the old code
    cron/backup (forked at 15552000s): switched at 15552032.000004s
        longest delay: blocked for 32s in rpc_wait (tasks.txt:30)
    cron/backup (forked at 15551980s): switched at 15552012.000004s
        longest delay: blocked for 12.000004s in rpc_wait (tasks.txt:30)
    card-gateway: switched at 15552000.20736s
        longest delay: asleep for 207.36ms in sk_wait_data (tasks.txt:16)
    ledger: switched at 15552000.000012s
        longest delay: blocked for 12us in io_schedule (tasks.txt:8)
END

# The rest check that a longer limit adds no work to a patch that finishes early.

# A patch that finishes in a second, with a year's limit, beside a server that never stops forking.
cat > daemon.txt <<END
routine exec
replace exec
task init
  call exec
    run 1s
    fork server
      unwind
      repeat forever
        run 100us
        fork session
          run 1ms
END
"$PROGRAM" daemon.txt --limit 1s > report
grep -qx 'The patch finishes in 1s.' report
expect_report 0 daemon.txt --limit 8760h < report

# The server of mount.txt, with requests that live for an hour. Following them takes gigabytes.
sed 's/block 10m/block 1h/; s/run 1ms/sleep 1h/' mount.txt > slow-mount.txt
"$PROGRAM" slow-mount.txt --limit 1h > report
grep -qx 'The patch finishes in 3600s.' report
expect_report 0 slow-mount.txt --limit 2h < report

# Here it would take minutes, even if a reversal is asked for and isn't needed.
sed 's/block 10m/block 100h/' mount.txt > slower-mount.txt
"$PROGRAM" slower-mount.txt --limit 100h > report
expect_report 0 slower-mount.txt --limit 200h < report
sed "1a There's no reversal after 720000s, as the old code has been released by then." report |
  expect_report 0 slower-mount.txt --limit 200h --reverse-after 200h
