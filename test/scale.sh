#!/bin/sh
# Runs large scenarios through the built program, $PROGRAM.
set -eu

expect_line() {
  grep -qF -- "$1" out || { echo "expected '$1', but got: $(head -20 out)"; exit 1; }
}

# 100,000 busy tasks, a day after booting, in a graph of 50,000 routines of which 500 are replaced.
awk 'BEGIN {
  for (i = 0; i < 50000; i++) print "routine f" i " calls f" i + 1 "\n run 2us"
  for (i = 0; i < 50000; i += 100) print "replace f" i "\n run 3us"
  for (i = 0; i < 100000; i++) {
    f = i % 50000
    print "task t" i "\n repeat forever\n  call f" f "\n   call f" f + 1 "\n    sleep 999996us"
  }
}' > wide
"$PROGRAM" wide --patch-at 24h250ms > out
expect_line 'The patch finishes in 750ms.'
expect_line ' 98,002 switched at once'

# A stack that's 200,000 deep, with a replaced routine at the bottom.
awk 'BEGIN {
  for (i = 1; i < 200000; i++) print "routine f" i " calls f" i + 1 "\n call f" i + 1
  print "routine f200000\n block forever\nreplace f1\ntask deep\n call f1"
}' > deep
"$PROGRAM" deep > out || [ $? = 1 ]
expect_line 'The patch will never finish'
[ "$(grep -c '^  *f[0-9]*$' out)" = 199999 ]

# A holdout that forks six million children, each of which switches and then exits.
cat > forks <<END
routine accept
replace accept
task server
  call accept
    repeat forever
      run 100us
      fork session
        run 1ms
        unwind
        run 2ms
END
"$PROGRAM" forks > out || [ $? = 1 ]
expect_line '6,000,000 forked on it'
expect_line '5,999,990 switched later'
expect_line '11 still on the old code'

# The most starts that a window can have, an hour after booting. Running the server's 3,600,000
# forks again for each start would take days.
cat > requests <<END
routine read
replace read
task server
  repeat forever
    sleep 1ms
    fork request
      call read
        run 3ms
END
"$PROGRAM" requests --patch-at 1h --window 999.9995s --step 1ms > out
expect_line 'The patch finishes from 1,000,000 of 1,000,000 starts.'
expect_line '    3600s to 4599.999s: finishes in 3ms at most'

# The longest report, in which each start is a stretch of its own.
cat > flicker <<END
routine read
replace read
task poller
  repeat forever
    run 1us
    call read
      run 1us
END
"$PROGRAM" flicker --window 999999us --step 1us --limit 0s > out || [ $? = 1 ]
expect_line 'The patch finishes from 500,000 of 1,000,000 starts.'
expect_line '    poller in read: 500,000 starts'
[ "$(grep -c '^    [0-9.]*[mu]*s: ' out)" = 1000000 ]

# A window on the 100,000 busy tasks.
"$PROGRAM" wide --patch-at 24h250ms --window 2s --step 250ms > out
expect_line '    86400.25s to 86402.25s: finishes in 1s at most'

# A kill that names 10,000 of those tasks, most of which switch at once.
names=$(awk 'BEGIN { for (i = 0; i < 100000; i += 10) print "--kill t" i }')
"$PROGRAM" wide --patch-at 24h250ms $names --kill-after 100ms > out
expect_line '    1,000 killed'

# A kill near the end of the six million forks. It takes the server and its last ten children.
"$PROGRAM" forks --kill server --kill server/session --kill-after 599s > out
expect_line 'The patch finishes in 599s.'
expect_line '5,990,000 forked on it'
expect_line '       11 killed'

# A kill at each of a million starts. Copying the 10,000 names for each would take many minutes.
awk 'BEGIN { for (i = 0; i < 100000; i += 10) print "task t" i }' > idle
"$PROGRAM" requests idle --patch-at 1h --window 999.9995s --step 1ms \
  $names --kill server/request --kill-after 1.5ms > out
expect_line '    3600s to 4599.999s: finishes in 1.5ms at most'
