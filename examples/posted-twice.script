# The ledger is already updated when the job crashes, and the operator reruns it from the top.
step extract crashes
restart from east.check
