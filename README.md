# nightbatch

nightbatch is a command that shows what an overnight batch job would do if it crashed and were
restarted. It's for a team that has to understand a mainframe's jobs before replacing them. You
describe a job in one file, and script a crash and a restart in another. nightbatch then shows which
steps ran, which files they really used, and whether any input was missed or processed twice. The
job's files are imaginary, so it changes nothing.

## A first rehearsal

This job, in examples/sales.job, adds the day's sales to a ledger and then makes a report. The ledger
is a *group* of numbered editions, called *generations*, and number 7 is the current one.

    file SALES
    group LEDGER keep 3 has 7

    step post
      read SALES
      read LEDGER(current)
      create LEDGER(next)

    step report
      read LEDGER(next)
      create REPORT

This script, in examples/sales.script, crashes the second step and reruns the job from the top.

    step report crashes
    restart from post

Build the command, and give it the two files:

    stet release -o out/nightbatch
    out/nightbatch examples/sales.job examples/sales.script

It prints this report, and exits with 1:

    Run 1
      post    returned 0
          read     SALES                  kept
          read     LEDGER(0) = LEDGER#7   kept
          create   LEDGER(+1) = LEDGER#8  kept
      report  CRASHED
          read     LEDGER(+1) = LEDGER#8  kept
          create   REPORT                 deleted
      Retained files
          LEDGER#7  unchanged
          LEDGER#8  holds LEDGER#7, SALES
          SALES     unchanged

    Run 2, restarted from post
      post    returned 0
          read     SALES                  kept
          read     LEDGER(0) = LEDGER#8   kept     was LEDGER#7 in run 1; written by post in run 1
          create   LEDGER(+1) = LEDGER#9  kept     was LEDGER#8 in run 1
      report  returned 0
          read     LEDGER(+1) = LEDGER#9  kept     was LEDGER#8 in run 1
          create   REPORT                 kept
      Retained files
          LEDGER#7  unchanged
          LEDGER#8  holds LEDGER#7, SALES
          LEDGER#9  holds LEDGER#7, SALES twice
          REPORT    holds LEDGER#7, SALES twice
          SALES     unchanged

    Processed twice
      SALES is in LEDGER(0) = LEDGER#9 twice, and it should be there once.
      SALES is in REPORT twice, and it should be there once.

    Differences from a clean night
      LEDGER#9 is left over.
      REPORT has different contents.

    UNSAFE: an input was missed, or processed twice or by mistake.

The restart took run 1's new ledger for the current one, so it posted the sales again. The last line is
[the verdict](#the-verdict), which compares this night with one on which nothing failed.

## The command line

    nightbatch JOB [SCRIPT] [--from STEP | --survey | --runbook]

- With no script, the job runs once, and every step that runs returns 0.
- `--from STEP` moves the script's last restart to that step, or adds a restart if it has none.
- `--survey` does that for every step in turn, and prints one line for each.
- `--runbook` crashes each step in turn, and searches for a [plan to restart it](#the-run-book).

[examples/night.job](examples/night.job) is a larger job, with procedures, conditions and a payment.
The other scripts in that folder are written for it, and each begins by saying what it shows.

## Jobs

Each line is a few words. Indentation means nothing, capitals matter, and a word that begins with
`#` starts a comment.

| Line | Meaning |
|-|-|
| `file RATES` | A file that exists when the night begins. |
| `group LEDGER keep 3 has 6 7` | A group that keeps its newest 3 generations, and begins with numbers 6 and 7. Leave out `has` for an empty one. |
| `step post` | A step, followed by its files and conditions. |
| `procedure prepare region limit=4` … `end` | Steps and calls to reuse. Their lines can hold `$region` or `${region}`. `limit` has a default. |
| `call prepare as east region=EAST` | The procedure's steps, named `east.check` and so on. Without `as`, they take the procedure's name. |

### File names

| Name | Meaning |
|-|-|
| `RATES` | A plain file. |
| `&sales` | A temporary file, which is deleted when the run ends, however it ends. |
| `LEDGER(current)`, `LEDGER(0)` | The newest generation. |
| `LEDGER(previous)`, `LEDGER(-1)`, `LEDGER(-2)` | The ones before it. |
| `LEDGER(next)`, `LEDGER(+1)`, `LEDGER(+2)` | New generations, numbered on from the newest. |
| `LEDGER(all)` | Every generation. It can't be written to. |
| `LEDGER#7` | Exactly that generation. |

A relative name gets its meaning when a run begins, and keeps it to the end. So a later step reads
the new ledger as `LEDGER(+1)`, and `LEDGER(0)` is still the old one. A restart is a new run, in
which the new ledger has become `LEDGER(0)`. A script can [override](#overrides) a name to reach it.

### A step's files

| Line | Meaning | If the step returns | If it crashes |
|-|-|-|-|
| `read F` | F has to exist, and its data flows into all that the step writes and sends. | keep | keep |
| `consult F` | F has to exist, as for a table of rates. Its data flows nowhere, but [is compared](#the-verdict). | keep | keep |
| `create F` | F mustn't exist yet. | keep | delete |
| `append F` | Adds to F, or creates it. | keep | keep |
| `replace F` | Overwrites F, or creates it. | keep | keep |
| `delete F` | F needn't exist. | delete | keep |
| `send BANK` | Delivers to the outside world, which can't be undone. | | |

To change a file's fate, add `then keep` or `then delete`, and `on crash keep` or `on crash delete`,
in that order, as in `read &sales then delete`. What a crashed step wrote or sent is only a part
of its data. A step that lacks a file, or would create one that exists, can't start. It changes
nothing, and the run stops there.

### Conditions

    when check.rc <= 4 and maxrc != 2 or check.rc = 8
    unless maxrc > 4
    even after crash
    only after crash

A step runs if all of its `when` lines are true and none of its `unless` lines are. `check.rc` is an
earlier step's return code, from 0 to 4095, and `maxrc` is the highest so far in this run. The signs
are `=`, `!=`, `<`, `<=`, `>` and `>=`, and `and` binds tighter than `or`.

A step that was skipped or crashed has no return code, and nor does one above the restart point.
**Any test of a missing code is false.** So after a restart past `sort`, `when sort.rc <= 4` skips its
step, and `unless sort.rc > 4` runs it.

After a crash, the only steps that run are those that say `even after crash` or `only after crash`.
What an `only after crash` step sends is an [alert](#alerts). Conditions below a `call` apply to each
of its steps, and so does an `after crash` line, unless the step has its own.

## Scripts

    normally west.check returns 4
    step post crashes
    restart from east.check
      arrive EAST.SALES#42
      remove LEDGER#6
      step east.check returns 8

The lines above the first `restart from` describe the first run, and each restart's lines describe
its own run. There can be any number of restarts. `arrive` and `remove` happen just before that
restart, in the order of their lines. A step returns 0 unless its run or a `normally` line says
otherwise. A plain file can arrive only if the job declares it or has it in a step, so a misspelt
name is a mistake in the script, also with `--runbook`.

### Overrides

    step extract crashes
    restart from extract
      use LEDGER(0) for LEDGER(+1)

In that run alone, wherever a step has the second name, in any spelling, it means what the first name
means. So in examples/night.job, `extract` finds the ledger that run 1 made, and this restart is SAFE.
The report lists the override, and marks each use of the name as `overridden`.

The second name is a relative name that some step has. The first is a relative name or an exact
generation of the same group, and is worked out when the run begins, after all of its `arrive` and
`remove` lines. Neither can be `(all)`. Only a restart can have overrides, and just one for each name.

Overrides never chain, and don't affect `(all)` or exact names. The clean night, and the names by
which the verdict finds results, ignore them. `--from` and `--survey` keep them.

## The verdict

An *input* is a file that was there at the start or arrived later, or the data from a step that
reads nothing or is an [update](#updates). nightbatch counts how many times each input flows into
each file and delivery. Then it compares the end of the last run with a *clean night*: one run from
the top with the `normally` codes, after which the same files arrive. The *results* are that night's
deliveries, and the files that its run writes and retains. If an arrival overwrites one of those, or
pushes it out of its group, its inputs are missed. Reading a file again does no harm if the first
attempt's output was thrown away.

Where several steps send to a destination on a clean night, what each of them sent there is a result
too, as in `what step staff sent to BANK`. So a double payment and a missed one don't cancel out. These
are compared only if the destination has no fault in total, and are listed in its place, in the job's
order.

What a step consults is a result as well, as in `what step post consulted`. That's the sum of the inputs
that its `consult` lines' files held when it started, in the last run in which it returned. It's left out
for a step that never returned, one that a clean night skips, and one that neither reads, writes nor
sends, so a mere check is harmless. These faults follow the other results', in the job's order.

An input is also a fault if it's in one of these places more often than on a clean night, counting
partial copies. Nothing counts as missed there.
- Each destination that a clean night doesn't use, including what a step that only reads processed.
- Each plain file that a clean night retains after its arrivals, and `(0)` of each group in which it
  retains a generation, if the name isn't a result's, and a step of the rehearsal wrote the file that
  the name now means.

Only *real data* counts in these places, which is an input file, or the data from a step that returns
on a clean night. So a dump that only consults is just a difference.

An arrival that a clean night retains is *lost*, and counts as missed, if no retained file and no
delivery holds a whole copy of it at the end. That's so whether a step, a group's limit or a `remove`
line took it.

| Verdict | Meaning | Exit code |
|-|-|-|
| SAFE | The results have the right inputs, and the files and deliveries are those of a clean night, apart from alerts. | 0 |
| DIFFERS | No input is at fault, but a file is left over, gone or changed, an extra delivery was made, or a step never finished. | 1 |
| UNSAFE | An arrival was lost, or an input is missing from a result, or is in a result or one of the places above too often or by mistake. | 1 |
| UNFINISHED | In the last run, a step crashed or couldn't start. | 1 |

`--survey` exits with 0 if any step is a safe restart point, and `--runbook` if every entry is SAFE.
Otherwise they exit with 1. Exit code 2 means that there is no verdict, because of a mistake in the
command line, the job or the script, or a failed read or write.
If the report's reader closes the pipe early, as `head` does, the command ends quietly with 141.

### Updates

    step interest
      consult RATES
      read MASTER
      replace MASTER

A step is an *update* if all that it reads is one file, or generations of one group, and it also
writes to that file or group. An `only after crash` step is never one. To all that it writes and sends,
an update adds one copy of "the data from step interest", which is shown and counted like that of a
step that reads nothing. So a restart that applies it twice, or skips it after a restore, is UNSAFE.

### Alerts

    step alert
      only after crash
      send PAGER

A step that runs `only after crash`, by its own line or its call's, is expected to send alerts, and
they don't count against the night. That's so whether or not a clean night uses the destination,
however often the alert was sent, and even if its step crashed too. `--survey` and `--runbook` judge
in the same way. Each run still shows the `send` line, and has the alert under "Delivered so far", but
it's neither a fault nor a difference. If the night is SAFE, the report ends:

    SAFE: apart from alerts, the files and deliveries are those of a clean night.

The files that such a step leaves, such as a dump, still count. So does all that other steps send,
even to the alert's destination, and that includes steps that run `even after crash`.

**An alert never excuses real data,** since a recovery step could otherwise pay the bank twice on a
SAFE night. These count like any other delivery, even from an `only after crash` step, whatever files
they have passed through:
- An input file, which is one that was there at the start or arrived later.
- The data from a step that returns on a clean night.

So an alert that only looks at a file should `consult` it, and not `read` it. What's left is the data
from steps that a clean night skips, such as the alert's own, and sending that is an *excused alert*.

## The run book

`--runbook` prints an entry for each step that runs on a clean night. For examples/night.job, the
last three are these:

    If post crashes: SAFE
      restart from east.check
    If extract crashes: SAFE
      restart from extract
      use LEDGER#8 for LEDGER(+1)
    If pay crashes: UNSAFE. Processed twice: EAST.SALES#41, LEDGER#7, WEST.SALES#41.
      No safe restart was found.

A SAFE or DIFFERS entry has a plan. To see its full report, put it in a script below the same
`normally` lines and `step STEP crashes`.

A script is optional. Its `normally` lines and all of its `arrive` lines are used, and its other lines
have to be well formed, but are ignored. `--runbook` can't be combined with `--from` or `--survey`.

The step crashes alone in run 1, and the files arrive. Then single restarts are tried, from that step
and then from each one above it, going upward. Each is tried without removals, and then with them.
- The *removals* are all the retained files that a step at or below the restart point was the last to
  write, except those that the job declares.
- Every try overrides each relative name of those steps that meant a generation in run 1, and would
  now mean another or none, with run 1's generation. `(all)` can't be overridden.

The entry is the first try with the best verdict, in the order SAFE, DIFFERS, UNSAFE, UNFINISHED.

## Limits

A SAFE night can still hide these things:
- A high return code is a normal ending, and only conditions react to it. So SAFE trusts the output of
  a step that returned, whatever its code, even a last step that returns 12.
- An update that's split over two steps, such as one that writes a work file and one that copies it
  back, isn't seen. So it can be repeated or lost.
- Files are compared only in total. If two steps append the same input to one file, repeating one can
  make up for losing the other's copy.
- What a step consults is compared only for the last run in which it returned, and never for a mere
  check, even if later steps depend on its code.
- The data from a step that a clean night skips isn't real data, so an `only after crash` step can send
  it any number of times. To guard a payment, have it come from a file that the job declares, or from a
  step that returns on a clean night.
- An arrival that a later arrival destroys isn't reported, since a clean night loses it too.
- A step's own `after crash` line wins over its call's. So a step that says `even after crash` runs on
  a good night, even if its call says `only after crash`.

Some harm is only DIFFERS:
- An update that a clean night withholds and a restart runs is only DIFFERS, unless its data reaches a
  result.
- Deleting an unread input that was there at the start can be only DIFFERS.
- A left-over file is just a difference, whatever it holds, unless it's in one of the places that
  [the verdict](#the-verdict) checks.

Some harmless restarts are UNSAFE:
- A sort in place counts as an update, though it's harmless to repeat.
- An arrival that displaces a result makes its inputs missed, even if it's a restored backup. A script
  has no `restore` line.

`--survey` and `--runbook` can mislead:
- A job in which no step runs passes both. Every restart point is SAFE, the run book is empty, and the
  exit code is 0.
- With no crash in the script, `--survey` calls a last alert step a safe restart point, since
  restarting there runs nothing.
- A run book tries only [its own repairs](#the-run-book), so "No safe restart was found" doesn't mean
  that there is none. Removing fewer files, another override or a second restart might still work.

Large jobs cost time and memory:
- A job's size has no limit, since a team writes its own jobs. Procedures that call each other many
  times can expand until memory runs out, so don't run a job from someone you don't trust.
- The work grows with the square of the steps if thousands of them update one file, or each consult or
  send a file with thousands of inputs. For 2,500 of the latter, it's about a second and 1 GB.
- A run book's time grows with about the fourth power of the steps, and with long histories of
  generations. If nothing is safe, 60 steps take about 0.5 seconds, and 120 take about 8.

## What's proved and what's tested

The proofs start from a job and a script that have been read, with every procedure expanded, and stop
before the report is worded. These things are proved for any such job and script that gets a verdict:
- **Runs.** Each run starts from what the one before it left, as changed by its `arrive` and `remove`
  lines. A name keeps the meaning that it had when the run began, and an override reaches no other run.
- **Steps.** A step runs exactly when the restart point, the earlier failures, its conditions and its
  files allow it, and it ends as the script says. One that doesn't run changes no file, sends nothing
  and gets no return code.
- **Files.** Each file is kept or deleted as its step's ending requires, and all that a step reads is
  counted in what it writes and sends. The end of a run deletes just the temporary files, and the
  generations that are older than those that their group keeps.
- **The clean night** is one run from the top with the `normally` codes, followed by every arrival.
- **Faults.** A night is never SAFE or DIFFERS if a result has the wrong count of an input, apart from
  excused alerts. Nor is it if one of the other places that [the verdict](#the-verdict) checks has too
  much real data, or if an arrival was lost. If a night has no differences, only a fault in its results
  can make it UNSAFE.
- **SAFE** also means that the files and deliveries are those of a clean night, apart from excused
  alerts, and that each step that returns on a clean night returned in some run. UNFINISHED means
  exactly that a step of the last run crashed or couldn't start.
- **Alerts.** Only what an `only after crash` step sends can be excused, and never real data. A
  destination's total is never faulted for data that it got only as excused alerts, and it isn't a
  difference if it got nothing else.
- **Plans.** A run book's verdict is that of a rehearsal in which its step crashes and its plan is the
  only restart. A plan's `remove` lines never name a file that the job declares, or one that arrives.
  The restarted steps can still delete such a file.

These things are only tested:
- Jobs and scripts are read correctly, procedures are expanded, and mistakes are refused.
- A sound job and script get a verdict at all. A good restart is called SAFE, as is a valid job with no
  script, and a night with only differences isn't called UNSAFE.
- The report says what happened, and lists the right faults in the right order.
- Adding an alert to the end of a job changes no script's verdict and no run book.
- A run book covers the right crashes, uses the script's `normally` and `arrive` lines, finds the first
  best try, and prints a plan that reads back as the same plan.
- The options and the exit codes work as described.

The tests have worked examples, and compare random nights with a separate, plain model. Scripts in test/
run the built program on very large jobs. To check it all, run `stet prove --thorough` and then
`stet test --thorough --scripts`.
