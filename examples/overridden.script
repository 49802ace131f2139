# The job crashes after its new ledger is made, and the operator points the later steps at it.
step extract crashes
restart from extract
  use LEDGER(0) for LEDGER(+1)
