# Reviews

## 2027-01-09, at 808ae24

**No bug found.** Tried through the built program:
- 20,000 random nights against a new model written for this review, with alerts, overrides, arrivals
  and removals. Every verdict agreed, as did 15,000 `--survey` rows. Adding a last alert step changed
  no verdict, and 2,300 printed plans got the verdict that they were listed under.
- About 20,000 damaged jobs and scripts, without a panic. By hand: empty conditions, odd parameters
  and names, nested calls, CR LF, a job cut short or given twice, links, pipes and a full disk.
- A job of 20,000 steps, a script of 2,000 restarts, and run books of 60 to 255 steps.

### For the owner to decide
Each of these does what README.md or NOTES.md says, but could hurt a user. The worst is first. A `;`
stands for a new line.

1. **A withheld payment goes to the bank twice on a SAFE night,** if it came from a step that reads
   nothing, such as a database unload.
   - Job: `step unload; create PAYMENTS; step check; step pay; when check.rc <= 4; read PAYMENTS;
     send BANK; step rescue; only after crash; read PAYMENTS; send BANK`
   - Script: `normally check returns 8; step check crashes; restart from check; step check crashes;
     restart from check`
   - The report has `what was sent to BANK: the data from step unload twice`, and ends `SAFE: apart
     from alerts, …`. So does a night on which `pay` sends to BANK and `rescue` to a standby BANK2.
     The ticket on paging excuses this, but rule 6 in NOTES.md seems to forbid it.
2. **An alert that reads a file still spoils a good restart,** though that ticket says that an alert
   is no longer listed under "Processed by mistake". This is NOTES.md's open question.
   - Job: `file SALES; file MASTER; step backup; read MASTER; create BACKUP; step post; read SALES;
     append MASTER; step restore; only after crash; read BACKUP; replace MASTER`
   - Script: `step post crashes; restart from post`
   - That's SAFE. Add `send PAGER` to `restore`, and it's UNSAFE: `MASTER is in what was sent to PAGER
     once`. This step can't use `consult`, so the alert needs a step of its own. An alert is also
     UNSAFE if it sends the job's own log to OPS, and a clean night sends that log there too.
3. **A restart that consults the wrong generation is SAFE.**
   - Job: `group RATES keep 3 has 7; file SALES; step post; consult RATES(0); read SALES; create TOTALS`
   - Script: `step post crashes; restart from post; arrive RATES#8`
   - Today's sales are priced at tomorrow's rates. The step's line says `was RATES#7 in run 1`, but
     the verdict is SAFE, with no difference listed.
4. **An arrival that another arrival destroys unread isn't reported.** With `group TX keep 1`, the
   lines `arrive TX#1; arrive TX#2` leave a good restart SAFE, though TX#1 is gone. So does `arrive TX`
   of a plain file before each of two restarts. A clean night is taken to lose the first one too.
5. **Destroying an input that was there at the start is only DIFFERS,** while an arrival's loss is
   UNSAFE. The job `group TX keep 5 has 1 2; step clear; delete TX(0); step work`, with `step work
   crashes; restart from clear`, deletes TX#1 unread, and says that "the results have the right inputs".
6. **A long job's run book can take minutes.** In this job, step N reads `INn(0)` and the step before's
   `OUT(+1)`, and creates its own. A last step says `even after crash; send OPS`, so nothing is safe.
   On 4 cores, 60 steps took 0.9 s, 120 took 11 s, and a mainframe's limit of 255 took 5 min 16 s, with
   nothing printed until the end. Only 60 steps were asked for. README.md says that the tries grow
   with the square of the steps, but the time grows with about the fourth power.
7. **Adding an alert step can change `--survey`'s exit code.** With no script, `file A; step pay;
   read A; send BANK` exits with 1. With the ticket's alert step it exits with 0, since restarting from
   `alert` runs nothing and is SAFE.

## 2027-01-09, second review, at aca6735

**One bug found.** The review above compared verdicts, so this one looked at the rest of the output,
and at whether a verdict means what an operator would take it to. Tried through the built program:
- 12,000 random jobs of nested calls with parameters, against the same jobs written out flat. All gave
  the same answers, including the 1,000 or so that were refused.
- In the other reports, the retained files, the deliveries and the notes on who wrote each file were
  rebuilt from the step lines. 1,367 run books were rebuilt by giving each try to the program as a
  script. All agreed.
- By hand: updates in place, steps that share an input, odd options, other encodings, misplaced
  script lines, and run books with groups of up to 255 generations.

A `;` stands for a new line.

### Bug: an update in place can be applied twice, or undone, on a SAFE night
The run book recommends both restarts. In each job, `interest` reads just the file that it updates, and
consults its rates as README.md advises.

**Applied twice.**
- Job: `file MASTER; file RATES; file SALES; step sort; read SALES; create &sorted; step interest;
  consult RATES; read MASTER; replace MASTER; step post; read &sorted; read MASTER; create LEDGER`
- Script: `step post crashes; restart from sort`
- Right answer: not SAFE. In run 2, `interest` reads its own output from run 1, so MASTER and LEDGER
  have two nights' interest. SPEC.md promises to show inputs that were processed twice, and rule 6 in
  NOTES.md says that such a restart is never called safe. NOTES.md excuses a second reading if the first
  output was thrown away, and here it wasn't.
- What it did: `SAFE: the files and deliveries are those of a clean night.`, and exit code 0. The only
  hint is `written by interest in run 1` on the step's lines. `--runbook` prints `If post crashes: SAFE`
  and `restart from sort`, with no hint.
- With generations, as `read M(0); create M(+1)`, the second update is DIFFERS: `M#9 is left over`, and
  "the results have the right inputs".

**Undone, and never redone.**
- Job: `file MASTER; file RATES; file SALES; step backup; read MASTER; create BACKUP; step interest;
  consult RATES; read MASTER; replace MASTER; step post; read SALES; append MASTER; step restore;
  only after crash; read BACKUP; replace MASTER`
- Script: `step post crashes; restart from post`
- Right answer: not SAFE. `restore` puts back the MASTER from before `interest`, and the restart skips
  `interest`. So the night's interest is lost, and MASTER isn't that of a clean night.
- What it did: the same SAFE line, and exit code 0. `--runbook` prints `restart from post` for this crash,
  calls every entry SAFE, and exits with 0.

These answers do follow README.md's way of counting, so no proved claim is false. But it's not among the
gaps that README.md names. The owner should know that a sort in place, which is harmless to repeat, is
written in the same way as `interest`, and that an earlier ticket asked that the same nights stay SAFE.

### For the owner to decide
Each of these does what README.md or NOTES.md says, but could hurt a user. The worst is first.

1. **A double payment and a missed one cancel out,** if they come from one input, and the run book
   recommends that restart.
   - Job: `file MASTER; step check; step suppliers; read MASTER; send BANK; step wait; step staff;
     when check.rc = 0; read MASTER; send BANK`
   - `--runbook` prints `If wait crashes: DIFFERS. Step staff never finished.` and `restart from
     suppliers`. That pays the suppliers twice and the staff never. Its full report has nothing under
     "Processed twice" or "Missed", and says that "the results have the right inputs".
2. **A job that runs nothing passes every check.** If every step says `when maxrc <= 4`, the first has
   no code to test, so all are skipped, even on a clean night. The full report says why, and ends SAFE.
   But `--survey` calls every step SAFE and `--runbook` prints nothing, and both exit with 0.
3. **A recovery step can run on a good night.** Below a call that says `only after crash`, a step that
   says `even after crash` runs though nothing crashed.
   - Job: `file MASTER; file BACKUP; procedure recover; step restore; even after crash; read BACKUP;
     replace MASTER; end; step post; call recover; only after crash`
   - The clean night restores the backup, and restarts are judged against that. NOTES.md says that the
     step's line wins, but README.md says just that a call's conditions apply to each of its steps.
4. **Long histories slow a 60-step run book.** Take the job in case 6 above, with 60 steps, every group
   full, and `read INn(all)`. On 4 cores, groups of 7 generations took 4 s, 30 took 19 s, and 255 took
   2 min 40 s, or 42 s with `(0)`. The ticket asked for seconds, but README.md promises that only for a
   few files in each step.
5. **A misspelt arrival is accepted.** `arrive SALSE` for `SALES` makes a file that the job never names.
   The restart is then SAFE, where the arrival that was meant would overwrite an unread input.
