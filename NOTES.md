# Notes

## Open questions
SPEC.md is a brief, so these are decisions that its owner may want to change.
- **What does "missed or processed twice" mean?** Here it is measured against a clean night, which is
  the same job run once from the top with no failure. An input is followed through the steps into
  the results, and counted there. Reading a file again does no harm if the first attempt's output was
  thrown away.
- **What does a test of a missing return code give?** It is false, whatever the comparison. A restart
  remembers no codes, so `when sort.rc <= 4` skips its step after a restart past `sort`, and
  `unless sort.rc > 4` runs it.
- **Is a high return code a failure?** No. As on a mainframe, the step has ended normally, its files
  are treated that way, and only conditions react to the code.

## Rules that must always hold
1. A relative name such as `LEDGER(0)` or `LEDGER(+1)` means the same file from the start of a run
   to its end.
2. A restart works out those names afresh, from the files that are there when it starts.
3. Each of a step's files is kept or deleted according to how that step ended, and the step leaves
   every other file alone.
4. A skipped step creates nothing and has no return code. That includes the steps before the
   restart point.
5. A temporary file never outlives its run.
6. A restart is never called safe if an input was missed or processed twice.
