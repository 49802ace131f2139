#!/bin/sh
# Runs the built program on real files, and checks each exit code.
set -eu

expect_run() {
  expected_code=$1
  expected_text=$2
  shift 2
  code=0
  "$PROGRAM" "$@" > out 2>&1 || code=$?
  if [ "$code" != "$expected_code" ] || ! grep -qF -- "$expected_text" out; then
    echo "$*: expected exit code $expected_code and '$expected_text', but got $code: $(cat out)"
    exit 1
  fi
}

examples=$(dirname "$0")/../examples
job=$examples/night.job

expect_run 0 'SAFE: the files' "$job"
expect_run 0 'SAFE: the files' "$job" "$examples/repaired.script"
expect_run 0 'LEDGER(0) is used for LEDGER(+1).' "$job" "$examples/overridden.script"
expect_run 1 'Processed twice' "$job" "$examples/posted-twice.script"
expect_run 1 'EAST.SALES#41 never reached' "$job" "$examples/late-restart.script"
expect_run 1 "CAN'T START" "$job" "$examples/posted-twice.script" --from extract
expect_run 1 'east.check  UNSAFE' "$job" "$examples/posted-twice.script" --survey
expect_run 1 'use LEDGER#8 for LEDGER(+1)' "$job" --runbook
expect_run 2 'no such file' missing.job

printf 'step \377\n' > binary.job
expect_run 2 'UTF-8' binary.job

# A report that can't be written mustn't look like a verdict.
if [ -c /dev/full ]; then
  code=0
  "$PROGRAM" "$job" > /dev/full 2> out || code=$?
  [ "$code" = 2 ]
fi

# Nor must one whose reader has gone. This report is too long to fit in a pipe.
awk 'BEGIN { for (n = 1; n <= 200000; n++) print "step s" n }' > long.job
{ "$PROGRAM" long.job || echo $? > code; } | head -n 1 > out
[ "$(cat code)" = 141 ]
