#!/bin/sh
# Runs jobs far larger than a mainframe's 255 steps through the built program.
set -eu

# Writes a job in which each of $1 branches adds its own input to one total.
branches() {
  awk -v count="$1" 'BEGIN {
    print "procedure branch id"
    print "step sort\nunless maxrc > 4\nread IN$id(0)\ncreate &sorted"
    print "step add\nread &sorted then delete\nappend TOTAL\nend"
    for (n = 1; n <= count; n++) print "group IN" n " keep 2 has 1\ncall branch as b" n " id=" n
    print "step close"
  }' > job
  printf 'step close crashes\nrestart from b1.sort\n' > script
}

expect_unsafe() {
  code=0
  "$PROGRAM" "$@" > out || code=$?
  [ "$code" = 1 ]
}

branches 2500
expect_unsafe job script
[ "$(grep -c 'is in TOTAL twice' out)" = 2500 ]

branches 250
"$PROGRAM" job script --survey > out
[ "$(grep -c ' UNSAFE ' out)" = 250 ]
grep -q '^  close  *SAFE$' out

# Each step doubles the data, so the counts pass 64 bits.
awk 'BEGIN { print "file A"; for (n = 1; n <= 100; n++) print "step s" n "\nread A\nappend A" }' > job
expect_unsafe job --from s100
grep -q 'A is in A 2535301200456458802993406410752 times' out

# A restart sends 20,000 withheld files, appends to each of them, and deletes as many arrivals.
awk 'BEGIN {
  print "group TX keep 20000\nstep check\nstep clear\ndelete TX(all)"
  for (n = 1; n <= 20000; n++) {
    print "file F" n "\nstep s" n "\nunless check.rc > 4\nread F" n "\nappend F" n "\nsend D" n
  }
}' > job
awk 'BEGIN {
  print "normally check returns 8\nrestart from clear"
  for (n = 1; n <= 20000; n++) print "arrive TX#" n
}' > script
expect_unsafe job script
[ "$(grep -c ' was lost\.$' out)" = 20000 ]
[ "$(grep -c ' is in F[0-9]* twice, ' out)" = 20000 ]
[ "$(grep -c ' is in what was sent to D[0-9]* once, ' out)" = 20000 ]

# No restart is safe in this job, so its run book makes every try. Each step passes on all the inputs
# so far, and leaves files to remove.
awk 'BEGIN {
  for (n = 1; n <= 60; n++) {
    print "group IN" n " keep 3 has 1\ngroup OUT" n " keep 3 has 1"
    print "step s" n "\nread IN" n "(0)\ncreate OUT" n "(+1) on crash keep\nsend BANK"
    if (n > 1) print "read OUT" n - 1 "(+1)"
  }
}' > job
began=$(date +%s)
expect_unsafe job --runbook
[ $(($(date +%s) - began)) -lt 30 ]
[ "$(grep -c '^If s[0-9]* crashes: UNSAFE\. Processed twice: ' out)" = 60 ]
[ "$(grep -c '^  No safe restart was found\.$' out)" = 60 ]

# A crash sets off 200,000 alerts, and half of them go where a clean night sends something too.
awk 'BEGIN {
  print "step work\nstep done\nsend OPS"
  for (n = 1; n <= 200000; n++) print "step s" n "\nonly after crash\nsend " (n % 2 ? "OPS" : "D" n)
}' > job
printf 'step work crashes\nrestart from work\n' > script
"$PROGRAM" job script > out
tail -n 1 out | grep -q '^SAFE: apart from alerts, '

# 50,000 steps each consult the rates and pay the bank. New rates arrive, and the restart repeats the
# first half of the steps and skips the second, so the bank's total is right.
awk 'BEGIN {
  print "file MASTER\nfile RATES\nstep check"
  for (n = 1; n <= 50000; n++) {
    if (n == 25001) print "step wait"
    print "step s" n "\nconsult RATES\nread MASTER\nsend BANK"
    if (n > 25000) print "when check.rc = 0"
  }
}' > job
printf 'step wait crashes\nrestart from s1\narrive RATES\n' > script
expect_unsafe job script
[ "$(grep -c '^  MASTER is in what step s[0-9]* sent to BANK twice, ' out)" = 25000 ]
[ "$(grep -c '^  MASTER never reached what step s[0-9]* sent to BANK\.$' out)" = 25000 ]
[ "$(grep -c '^  RATES never reached what step s[0-9]* consulted\.$' out)" = 25000 ]

# A restart repeats 2,000 updates of one file.
awk 'BEGIN { print "file M"; for (n = 1; n <= 2000; n++) print "step s" n "\nread M\nreplace M" }' > job
expect_unsafe job --from s1
[ "$(grep -c '^  the data from step s[0-9]* is in M twice, ' out)" = 2000 ]
