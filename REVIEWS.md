# Reviews

## 2027-01-09, at 808ae24

**No bug found.** Tried through the built program:
- 20,000 random nights against a new model written for this review, with alerts, overrides, arrivals
  and removals. Every verdict agreed, as did 15,000 `--survey` rows. Adding a last alert step changed
  no verdict, and 2,300 printed plans got the verdict that they were listed under.
- About 20,000 damaged jobs and scripts, without a panic. By hand: empty conditions, odd parameters
  and names, nested calls, CR LF, a job cut short or given twice, links, pipes and a full disk.
- A job of 20,000 steps, a script of 2,000 restarts, and run books of 60 to 255 steps.

### For the owner to decide
Each of these does what README.md or NOTES.md says, but could hurt a user. The worst is first. A `;`
stands for a new line.

1. **A withheld payment goes to the bank twice on a SAFE night,** if it came from a step that reads
   nothing, such as a database unload.
   - Job: `step unload; create PAYMENTS; step check; step pay; when check.rc <= 4; read PAYMENTS;
     send BANK; step rescue; only after crash; read PAYMENTS; send BANK`
   - Script: `normally check returns 8; step check crashes; restart from check; step check crashes;
     restart from check`
   - The report has `what was sent to BANK: the data from step unload twice`, and ends `SAFE: apart
     from alerts, …`. So does a night on which `pay` sends to BANK and `rescue` to a standby BANK2.
     The ticket on paging excuses this, but rule 6 in NOTES.md seems to forbid it.
2. **An alert that reads a file still spoils a good restart,** though that ticket says that an alert
   is no longer listed under "Processed by mistake". This is NOTES.md's open question.
   - Job: `file SALES; file MASTER; step backup; read MASTER; create BACKUP; step post; read SALES;
     append MASTER; step restore; only after crash; read BACKUP; replace MASTER`
   - Script: `step post crashes; restart from post`
   - That's SAFE. Add `send PAGER` to `restore`, and it's UNSAFE: `MASTER is in what was sent to PAGER
     once`. This step can't use `consult`, so the alert needs a step of its own. An alert is also
     UNSAFE if it sends the job's own log to OPS, and a clean night sends that log there too.
3. **A restart that consults the wrong generation is SAFE.**
   - Job: `group RATES keep 3 has 7; file SALES; step post; consult RATES(0); read SALES; create TOTALS`
   - Script: `step post crashes; restart from post; arrive RATES#8`
   - Today's sales are priced at tomorrow's rates. The step's line says `was RATES#7 in run 1`, but
     the verdict is SAFE, with no difference listed.
4. **An arrival that another arrival destroys unread isn't reported.** With `group TX keep 1`, the
   lines `arrive TX#1; arrive TX#2` leave a good restart SAFE, though TX#1 is gone. So does `arrive TX`
   of a plain file before each of two restarts. A clean night is taken to lose the first one too.
5. **Destroying an input that was there at the start is only DIFFERS,** while an arrival's loss is
   UNSAFE. The job `group TX keep 5 has 1 2; step clear; delete TX(0); step work`, with `step work
   crashes; restart from clear`, deletes TX#1 unread, and says that "the results have the right inputs".
6. **A long job's run book can take minutes.** In this job, step N reads `INn(0)` and the step before's
   `OUT(+1)`, and creates its own. A last step says `even after crash; send OPS`, so nothing is safe.
   On 4 cores, 60 steps took 0.9 s, 120 took 11 s, and a mainframe's limit of 255 took 5 min 16 s, with
   nothing printed until the end. Only 60 steps were asked for. README.md says that the tries grow
   with the square of the steps, but the time grows with about the fourth power.
7. **Adding an alert step can change `--survey`'s exit code.** With no script, `file A; step pay;
   read A; send BANK` exits with 1. With the ticket's alert step it exits with 0, since restarting from
   `alert` runs nothing and is SAFE.
