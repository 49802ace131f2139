# The same crash, but the operator removes the new ledger before rerunning the job.
step extract crashes
restart from east.check
  remove LEDGER#8
