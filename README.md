# nightbatch

Rehearses what an overnight batch job does after a crash. You model the job in a small language and
script how its steps end. nightbatch runs it, restarts it from the step that you choose, and shows
the skipped steps, the files that each step really used, the files that were retained, and the
inputs that were missed or processed twice. The job's files are imaginary, so it changes nothing.

## Running it

Build it with `stet release -o out/nightbatch`, and then try:

    out/nightbatch examples/night.job
    out/nightbatch examples/night.job examples/posted-twice.script
    out/nightbatch examples/night.job examples/posted-twice.script --from extract
    out/nightbatch examples/night.job examples/late-restart.script
    out/nightbatch examples/night.job examples/repaired.script --survey
    out/nightbatch examples/night.job examples/overridden.script
    out/nightbatch examples/night.job --runbook

`--from STEP` moves the script's last restart to that step, or adds a restart if it has none.
`--survey` does that for every step in turn, and prints one line for each. `--runbook` crashes each
step in turn, and searches for a [plan to restart it](#the-run-book).

The second command reruns a job from the top after its ledger was updated. Its report includes:

    Run 2, restarted from east.check
      post        returned 0
          read     &sales                         deleted
          read     LEDGER(0) = LEDGER#8           kept     was LEDGER#7 in run 1; written by post in run 1
          create   LEDGER(+1) = LEDGER#9          kept     was LEDGER#8 in run 1
    Processed twice
      EAST.SALES#41 is in LEDGER(0) = LEDGER#9 twice, and it should be there once.
      EAST.SALES#41 is in what was sent to BANK twice, and it should be there once.
    UNSAFE: an input was missed, or processed twice or by mistake.

## Jobs

Each line is a few words. Indentation means nothing, capitals matter, and a word that begins with
`#` starts a comment. [examples/night.job](examples/night.job) is a whole job.

| Line | Meaning |
|-|-|
| `file RATES` | A file that exists when the night begins. |
| `group LEDGER keep 3 has 6 7` | A group that keeps its newest 3 generations, and begins with numbers 6 and 7. Leave out `has` for an empty one. |
| `step post` | A step, followed by its files and conditions. |
| `procedure prepare region limit=4` … `end` | Steps and calls to reuse. Their lines can hold `$region` or `${region}`. `limit` has a default. |
| `call prepare as east region=EAST` | The procedure's steps, named `east.check` and so on. Without `as`, they take the procedure's name. |

### File names

| Name | Meaning |
|-|-|
| `RATES` | A plain file. |
| `&sales` | A temporary file, which is deleted when the run ends, however it ends. |
| `LEDGER(current)`, `LEDGER(0)` | The newest generation. |
| `LEDGER(previous)`, `LEDGER(-1)`, `LEDGER(-2)` | The ones before it. |
| `LEDGER(next)`, `LEDGER(+1)`, `LEDGER(+2)` | New generations, numbered on from the newest. |
| `LEDGER(all)` | Every generation. It can't be written to. |
| `LEDGER#7` | Exactly that generation. |

A relative name gets its meaning when a run begins, and keeps it to the end. So a later step reads
the new ledger as `LEDGER(+1)`, and `LEDGER(0)` is still the old one. A restart is a new run, in
which the new ledger has become `LEDGER(0)`. A script can [override](#overrides) a name to reach it.

### A step's files

| Line | Meaning | If the step returns | If it crashes |
|-|-|-|-|
| `read F` | F has to exist, and its data flows into all that the step writes and sends. | keep | keep |
| `consult F` | F has to exist, as for a table of rates. Its data flows nowhere, but [is compared](#the-verdict). | keep | keep |
| `create F` | F mustn't exist yet. | keep | delete |
| `append F` | Adds to F, or creates it. | keep | keep |
| `replace F` | Overwrites F, or creates it. | keep | keep |
| `delete F` | F needn't exist. | delete | keep |
| `send BANK` | Delivers to the outside world, which can't be undone. | | |

To change a file's fate, add `then keep` or `then delete`, and `on crash keep` or `on crash delete`,
in that order, as in `read &sales then delete`. What a crashed step wrote or sent is only a part
of its data. A step that lacks a file, or would create one that exists, can't start. It changes
nothing, and the run stops there.

### Conditions

    when check.rc <= 4 and maxrc != 2 or check.rc = 8
    unless maxrc > 4
    even after crash
    only after crash

A step runs if all of its `when` lines are true and none of its `unless` lines are. `check.rc` is an
earlier step's return code, from 0 to 4095, and `maxrc` is the highest so far in this run. The signs
are `=`, `!=`, `<`, `<=`, `>` and `>=`, and `and` binds tighter than `or`.

A step that was skipped or crashed has no return code, and nor does one above the restart point.
**Any test of a missing code is false.** So after a restart past `sort`, `when sort.rc <= 4` skips its
step, and `unless sort.rc > 4` runs it.

After a crash, the only steps that run are those that say `even after crash` or `only after crash`.
What an `only after crash` step sends is an [alert](#alerts). Conditions below a `call` apply to each
of its steps, and so does an `after crash` line, unless the step has its own.

## Scripts

    normally west.check returns 4
    step post crashes
    restart from east.check
      arrive EAST.SALES#42
      remove LEDGER#6
      step east.check returns 8

The lines above the first `restart from` describe the first run, and each restart's lines describe
its own run. There can be any number of restarts. `arrive` and `remove` happen just before that
restart, in the order of their lines. A step returns 0 unless its run or a `normally` line says
otherwise. A plain file can arrive only if the job declares it or has it in a step, so a misspelt
name is a mistake in the script, also with `--runbook`.

### Overrides

    step extract crashes
    restart from extract
      use LEDGER(0) for LEDGER(+1)

In that run alone, wherever a step has the second name, in any spelling, it means what the first name
means. So `extract` finds the ledger that run 1 made, and this restart is SAFE:

    Run 2, restarted from extract
      LEDGER(0) is used for LEDGER(+1).
      extract     returned 0
          read     LEDGER(+1) = LEDGER#8  kept     overridden; written by post in run 1

The second name is a relative name that some step has. The first is a relative name or an exact
generation of the same group, and is worked out when the run begins, after all of its `arrive` and
`remove` lines. Neither can be `(all)`. Only a restart can have overrides, and just one for each name.

Overrides never chain, and don't affect `(all)` or exact names. The clean night, and the names by
which the verdict finds results, ignore them. `--from` and `--survey` keep them.

## The verdict

An *input* is a file that was there at the start or arrived later, or the data from a step that
reads nothing or is an [update](#updates). nightbatch counts how many times each input flows into
each file and delivery. Then it compares the end of the last run with a *clean night*: one run from
the top with the `normally` codes, after which the same files arrive. The *results* are that night's
deliveries, and the files that its run writes and retains. If an arrival overwrites one of those, or
pushes it out of its group, its inputs are missed. Reading a file again does no harm if the first
attempt's output was thrown away.

Where several steps send to a destination on a clean night, what each of them sent there is a result
too, as in `what step staff sent to BANK`. So a double payment and a missed one don't cancel out. These
are compared only if the destination has no fault in total, and are listed in its place, in the job's
order.

What a step consults is a result as well, as in `what step post consulted`. That's the sum of the inputs
that its `consult` lines' files held when it started, in the last run in which it returned. It's left out
for a step that never returned, one that a clean night skips, and one that neither reads, writes nor
sends, so a mere check is harmless. These faults follow the other results', in the job's order.

An input is also a fault if it's in one of these places more often than on a clean night, counting
partial copies. Nothing counts as missed there.
- Each destination that a clean night doesn't use, including what a step that only reads processed.
- Each plain file that a clean night retains after its arrivals, and `(0)` of each group in which it
  retains a generation, if the name isn't a result's, and a step of the rehearsal wrote the file that
  the name now means.

Only *real data* counts in these places, which is an input file, or the data from a step that returns
on a clean night. So a dump that only consults is just a difference.

An arrival that a clean night retains is *lost*, and counts as missed, if no retained file and no
delivery holds a whole copy of it at the end. That's so whether a step, a group's limit or a `remove`
line took it.

| Verdict | Meaning | Exit code |
|-|-|-|
| SAFE | The results have the right inputs, and the files and deliveries are those of a clean night, apart from alerts. | 0 |
| DIFFERS | No input is at fault, but a file is left over, gone or changed, an extra delivery was made, or a step never finished. | 1 |
| UNSAFE | An arrival was lost, or an input is missing from a result, or is in a result or one of the places above too often or by mistake. | 1 |
| UNFINISHED | In the last run, a step crashed or couldn't start. | 1 |

`--survey` exits with 0 if any step is a safe restart point, and `--runbook` if every entry is SAFE.
Otherwise they exit with 1. Exit code 2 means that there is no verdict, because of a mistake in the
command line, the job or the script, or a failed read or write.
If the report's reader closes the pipe early, as `head` does, the command ends quietly with 141.

### Updates

    step interest
      consult RATES
      read MASTER
      replace MASTER

A step is an *update* if all that it reads is one file, or generations of one group, and it also
writes to that file or group. An `only after crash` step is never one. To all that it writes and sends,
an update adds one copy of "the data from step interest", which is shown and counted like that of a
step that reads nothing. So a restart that applies it twice, or skips it after a restore, is UNSAFE.

### Alerts

    step alert
      only after crash
      send PAGER

A step that runs `only after crash`, by its own line or its call's, is expected to send alerts, and
they don't count against the night. That's so whether or not a clean night uses the destination,
however often the alert was sent, and even if its step crashed too. `--survey` and `--runbook` judge
in the same way. Each run still shows the `send` line, and has the alert under "Delivered so far", but
it's neither a fault nor a difference. If the night is SAFE, the report ends:

    SAFE: apart from alerts, the files and deliveries are those of a clean night.

The files that such a step leaves, such as a dump, still count. So does all that other steps send,
even to the alert's destination, and that includes steps that run `even after crash`.

**An alert never excuses real data,** since a recovery step could otherwise pay the bank twice on a
SAFE night. These count like any other delivery, even from an `only after crash` step, whatever files
they have passed through:
- An input file, which is one that was there at the start or arrived later.
- The data from a step that returns on a clean night.

So an alert that only looks at a file should `consult` it, and not `read` it. What's left is the data
from steps that a clean night skips, such as the alert's own, and sending that is an *excused alert*.

## The run book

`--runbook` prints an entry for each step that runs on a clean night. The example job's ends:

    If post crashes: SAFE
      restart from east.check
    If extract crashes: SAFE
      restart from extract
      use LEDGER#8 for LEDGER(+1)
    If pay crashes: UNSAFE. Processed twice: EAST.SALES#41, LEDGER#7, WEST.SALES#41.
      No safe restart was found.

A SAFE or DIFFERS entry has a plan. To see its full report, put it in a script below the same
`normally` lines and `step STEP crashes`.

A script is optional. Its `normally` lines and all of its `arrive` lines are used, and its other lines
have to be well formed, but are ignored. `--runbook` can't be combined with `--from` or `--survey`.

The step crashes alone in run 1, and the files arrive. Then single restarts are tried, from that step
and then from each one above it, going upward. Each is tried without removals, and then with them.
- The *removals* are all the retained files that a step at or below the restart point was the last to
  write, except those that the job declares.
- Every try overrides each relative name of those steps that meant a generation in run 1, and would
  now mean another or none, with run 1's generation. `(all)` can't be overridden.

The entry is the first try with the best verdict, in the order SAFE, DIFFERS, UNSAFE, UNFINISHED.

## Limits

A SAFE night can still hide these things:
- A high return code is a normal ending, and only conditions react to it. So SAFE trusts the output of
  a step that returned, whatever its code, even a last step that returns 12.
- An update that's split over two steps, such as one that writes a work file and one that copies it
  back, isn't seen. So it can be repeated or lost.
- Files are compared only in total. If two steps append the same input to one file, repeating one can
  make up for losing the other's copy.
- What a step consults is compared only for the last run in which it returned, and never for a mere
  check, even if later steps depend on its code.
- The data from a step that a clean night skips isn't real data, so an `only after crash` step can send
  it any number of times. To guard a payment, have it come from a file that the job declares, or from a
  step that returns on a clean night.
- An arrival that a later arrival destroys isn't reported, since a clean night loses it too.
- A step's own `after crash` line wins over its call's. So a step that says `even after crash` runs on
  a good night, even if its call says `only after crash`.

Some harm is only DIFFERS:
- An update that a clean night withholds and a restart runs is only DIFFERS, unless its data reaches a
  result.
- Deleting an unread input that was there at the start can be only DIFFERS.
- A left-over file is just a difference, whatever it holds, unless it's in one of the places that
  [the verdict](#the-verdict) checks.

Some harmless restarts are UNSAFE:
- A sort in place counts as an update, though it's harmless to repeat.
- An arrival that displaces a result makes its inputs missed, even if it's a restored backup. A script
  has no `restore` line.

`--survey` and `--runbook` can mislead:
- A job in which no step runs passes both. Every restart point is SAFE, the run book is empty, and the
  exit code is 0.
- With no crash in the script, `--survey` calls a last alert step a safe restart point, since
  restarting there runs nothing.
- A run book tries only [its own repairs](#the-run-book), so "No safe restart was found" doesn't mean
  that there is none. Removing just some of those files, another override or a second restart might
  still work.

Large jobs cost time and memory:
- A job's size has no limit, since a team writes its own jobs. Procedures that call each other many
  times can expand until memory runs out, so don't run a job from someone you don't trust.
- The work grows with the square of the steps if thousands of them update one file, or each consult or
  send a file with thousands of inputs. For 2,500 of the latter, it's about 2 seconds and 1.3 GB.
- A run book's time grows with about the fourth power of the steps, and with long histories of
  generations. If nothing is safe, 60 steps take about 0.5 seconds, and 120 take about 8.

## What's proved and what's tested

The proofs start from a job and a script that have been read, with every procedure expanded, and
stop before the report is worded. They hold for any such job and script that gets a verdict:
- **Runs.** The script's runs are played in turn. The first begins with the declared files, and each
  restart with what the run before it left, as changed by its `arrive` and `remove` lines in order.
  Choosing a restart point moves the last restart, or adds the first, and changes nothing else.
- **Names.** Each of a step's lines uses just the files that its name meant when that run began.
  Unless it's overridden, `(0)` is the newest generation, `(-N)` has exactly N newer ones, and `(+N)`
  is numbered N past the newest.
- **Overrides.** An overridden name means what its first name would have meant, without any
  overrides, when that run began. No two of the run's steps get different files for it. A run has just
  its own overrides, and the clean night has none.
- **Which steps run.** A step runs exactly when it's at or below the restart point, no earlier step
  of that run was unable to start, its crash policy and all of its conditions allow it, and it has
  the files that it needs and none that it would create. It then ends as its run's line says, or
  else its `normally` line, or else with 0. A test of a missing code is false, and `maxrc` is the
  highest code that a step has in this run.
- **Skipped steps.** A step that is skipped or can't start changes no file, sends nothing and gets no
  return code.
- **Fates.** A file is deleted if any of a step's lines says so for the way that the step ended.
  Otherwise it's there if the step wrote it, and every other file is untouched. The default fates are
  those in [the table](#a-steps-files).
- **Counting.** Every copy of an input that a step reads goes into each file that it writes, and
  once to each `send` line's destination. So does one new copy of its own data, exactly when it reads
  nothing or is an update. If the step crashes, those copies are all partial. What it sends is put down
  to that step, and to no other.
- **The end of a run** deletes just the temporary files, and the generations that have at least as
  many newer ones as their group keeps. So it never costs a group its newest.
- **The clean night's results** come from one run from the top, with the declared files and the
  `normally` codes, in which no step was unable to start. That night then retains a whole copy of
  each file's last arrival, unless its group's limit pushes it out.
- **UNFINISHED** is the verdict exactly when a step of the last run crashed or couldn't start.
- **SAFE** is the verdict only if all of these are true:
  - The last run left just the clean night's files, with the same count of each input.
  - Each destination got each input just as often as on a clean night, apart from excused alerts.
  - Each step that returns on a clean night returned in some run.
- **A night is never SAFE or DIFFERS** if any of these is true:
  - One of the clean night's result files or deliveries has the wrong count of an input, apart from
    excused alerts. That's so whatever arrives.
  - An input that a clean night sends to a destination got there more or less often, whichever steps
    sent it.
  - Several steps send to a destination on a clean night, and one of them sent it an input more or
    less often.
  - A step that's more than a check returns on a clean night, and consulted other inputs, or other
    counts of them, in the last run in which it returned.
  - Any destination got real data more often than on a clean night.
  - A step left real data too often in one of the other files that [the verdict](#the-verdict)
    checks.
  - An arrival that the clean night retains has no whole copy left in any file or delivery.
- **A night with no differences** can be UNSAFE only because of a fault in its results.
- **Alerts.** Only what an `only after crash` step sends can be excused, and never real data. A
  destination's total is never faulted for data that it got only as excused alerts, and it isn't a
  difference if it got nothing else.
- **A run book's plans.** An entry's verdict is that of a rehearsal in which its step crashes and its
  plan is the only restart. A plan's `remove` lines never name a file that the job declares, or one
  that arrives in that plan. The restarted steps can still delete such a file.

Only tested:
- Reading jobs and scripts, expanding procedures, and refusing mistakes, such as an override of
  `(all)` or a misspelt arrival.
- That a sound job and script get a verdict at all, and that a good restart is called SAFE, as is a
  valid job with no script.
- The list of faults and its order, and that a night with only differences isn't called UNSAFE.
- That adding an alert to the end of a job changes no verdict and no run book.
- That the report says what happened, including why a step was skipped or couldn't start, and whether
  an alert was sent.
- Which crashes a run book covers, that it uses the script's `normally` and `arrive` lines, that its
  search finds the first best try, and that a printed plan reads back as the same plan.
- The command line, the rest of `--from` and `--survey`, and the exit codes.

4,000 random nights are compared with a separate, plain model, for each step's ending, each file's
contents, the faults and the verdict. They have nested procedures, compound conditions, two groups,
three destinations, default and chosen fates, `normally`, `arrive` and `remove` lines, and up to five
runs. 400 of them also go through the whole command, alone, with `--from` and with `--survey`, to
compare the printed endings, files, fates and verdicts, and the exit code. All of those are compared
again with random overrides. Another 4,000 nights that end with an alert are compared with the model,
and so are 8,000 whose steps update, consult and send the same few files. About 4,000 are judged with
and without an added alert. The run books of 1,000 nights are compared with the model's, and the printed
plans of about 4,000 are read back as scripts and rehearsed. Error messages and the reports' wording have
example tests. Scripts run the built program on jobs of up to 200,000 steps, on as many alerts, on 50,000
steps that consult and pay, on 2,000 updates of one file, on a restart that loses 20,000 arrivals, and on
the run book of a 60-step job in which nothing is safe.
