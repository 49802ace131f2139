# Notes

## Rules that must always hold
1. A relative name such as `LEDGER(0)` or `LEDGER(+1)` means the same file from the start of a run
   to its end. A restart works out those names afresh, from the files that are there when it starts.
   A name that it overrides means what the override's first name means then, and the override reaches
   no other run.
2. Each of a step's files is kept or deleted according to how that step ended, and the step leaves
   every other file alone.
3. A skipped step creates nothing and has no return code. That includes the steps before the
   restart point.
4. A temporary file never outlives its run.
5. A night is never SAFE or DIFFERS if an input was missed or processed twice. That's so if:
   - One of its results has the wrong count of an input. That includes what each of several steps
     sent to one destination, and what a step consulted.
   - A destination got real data more often than on a clean night, even as an alert, and even a
     destination that a clean night doesn't use.
   - An arrival that a clean night retains has left no whole copy anywhere.
6. Only a fault in its results can keep a finished night with no differences from being SAFE. With no
   script, a valid job is SAFE.
7. Adding a last step that has just `only after crash` and `send PAGER` never changes the verdict of
   a script.
8. A run book's plan, put in a script below the same `normally` lines and `step STEP crashes`, gets
   exactly the verdict that's printed above it.
9. A plan never removes a file that was there when the night began, or one that has just arrived.

## Other rules

### Jobs
- A line ends with LF, CR LF, CR, NEL or Unicode's line or paragraph separator.
- A job that can't get through a clean night is refused.
- Temporary names are shared by the whole job, including its procedures.
- Inside a procedure, a condition can only name steps of the same call, and only that procedure's own
  parameters are known. The steps of a procedure that is never called aren't checked.
- A procedure can't call itself, and calls nest at most 100 deep.
- Generation numbers, offsets and `keep` counts are written with values of at most 999,999,999.
  But `remove` and `use` can name a higher generation if one of the job's relative names means it in
  run 1, since a run book's plan may have to.

### Generations
- A group's surplus generations are deleted when a run ends, even after a crash, and never earlier.
- `(-1)` counts back through the generations that exist, so it passes over a gap in their numbers.
- `(+1)` is one more than the newest number, or 1 in an empty group, so a deleted number is reused.
- `(all)` of an empty group counts as a missing file, except for `delete`.

### Steps
- A step that can't start stops even the steps that say `even after crash` or `only after crash`.
- If a step names one file twice, the file is deleted if either line says so.
- Each line counts separately, so reading a file twice takes in two copies, and two `send` lines for
  one destination deliver two.
- A step that reads, but neither writes nor sends, counts as delivering its input. To model a check
  that is harmless to repeat, use `consult`.
- A `delete` line isn't a write. So it makes no step an update, and a step that only consults and
  deletes is a mere check.
- A step is an update by the names in its lines, so a temporary file can be updated, and reading the
  one file twice changes nothing.
- Only a `send` line sends an alert. What an `only after crash` step processes without sending or
  writing it still counts, and so does its data if another kind of step sends that on.

### Scripts
- A file that arrives replaces any file of the same name. Removing a file that isn't there is a
  mistake in the script.
- Any line of a step, even `delete`, lets its plain file arrive, and so does a step that's skipped. A
  procedure that is never called doesn't. Any generation of a declared group can arrive.
- A scripted outcome for a step that doesn't run is ignored. The full report says so for a `step`
  line, but not for a `normally` line, and `--survey` never does.
- If an override's first name means no generation, then nor does its second. An exact generation
  needn't exist, so a step can create it.
- A name can be overridden even if its steps are skipped in that run, or with itself.
- In a run book, every arrival comes before run 2, whichever restart its line is under.

### The verdict
- A partial copy of an input never makes up for a whole one, and does count as an extra one.
- A result that is a generation is compared by the relative name that the next job would use. So a
  rerun that leaves a spare generation behind a correct current one is DIFFERS, and not UNSAFE.
- Two `send` lines of one step don't make it several steps. A destination with just one sender on a
  clean night is compared only in total, so a recovery step that pays in its place is no fault.
- Having been consulted doesn't keep an arrival from being lost.

### The report
- In each section, the results' faults come first: files, deliveries, and what steps consulted. Then
  come lost arrivals or other files by name, and then other destinations in the order of their first
  delivery, even if that was an alert.
- A fault's count of copies leaves out the excused alerts, so it can be lower than under "Delivered
  so far".
- A SAFE night says "apart from alerts" if an `only after crash` step sent anything in any run.
- A `delete` line whose relative name or `(all)` means no generation is left out of the report.
