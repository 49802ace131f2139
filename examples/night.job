# Posts the day's sales from two regions to the ledger, and then pays the suppliers.

group EAST.SALES keep 3 has 41
group WEST.SALES keep 3 has 41
group LEDGER keep 3 has 6 7
file RATES

procedure prepare region tolerance=4
  step check
    consult $region.SALES(current)
  step sort
    when check.rc <= $tolerance
    consult RATES
    read $region.SALES(current)
    append &sales
end

call prepare as east region=EAST
call prepare as west region=WEST

step post
  unless maxrc > 4
  read &sales then delete
  read LEDGER(current)
  create LEDGER(next)

step extract
  unless maxrc > 4
  read LEDGER(next)
  create PAYMENTS

step pay
  unless maxrc > 4
  read PAYMENTS then delete
  send BANK
