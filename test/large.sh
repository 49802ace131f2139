#!/bin/sh
# Runs jobs far larger than a mainframe's 255 steps through the built program.
set -eu

# Writes a job in which each of $1 branches adds its own input to one total.
branches() {
  awk -v count="$1" 'BEGIN {
    print "procedure branch id"
    print "step sort\nunless maxrc > 4\nread IN$id(0)\ncreate &sorted"
    print "step add\nread &sorted then delete\nappend TOTAL\nend"
    for (n = 1; n <= count; n++) print "group IN" n " keep 2 has 1\ncall branch as b" n " id=" n
    print "step close"
  }' > job
  printf 'step close crashes\nrestart from b1.sort\n' > script
}

expect_unsafe() {
  code=0
  "$PROGRAM" "$@" > out || code=$?
  [ "$code" = 1 ]
}

branches 2500
expect_unsafe job script
[ "$(grep -c 'is in TOTAL twice' out)" = 2500 ]

branches 250
"$PROGRAM" job script --survey > out
[ "$(grep -c ' UNSAFE ' out)" = 250 ]
grep -q '^  close  *SAFE$' out

# Each step doubles the data, so the counts pass 64 bits.
awk 'BEGIN { print "file A"; for (n = 1; n <= 100; n++) print "step s" n "\nread A\nappend A" }' > job
expect_unsafe job --from s100
grep -q 'A is in A 2535301200456458802993406410752 times' out
