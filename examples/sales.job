file SALES
group LEDGER keep 3 has 7

step post
  read SALES
  read LEDGER(current)
  create LEDGER(next)

step report
  read LEDGER(next)
  create REPORT
