#!/bin/sh
# Runs the built program on far more than an appraiser would gather: 200,000 records, half of them
# in one chain of references, and 100,000 rates.
set -eu

awk 'BEGIN {
  print "id,date,house,status,price,currency,basis,earlier,description"
  for (i = 1; i <= 100000; i++) {
    printf "lone%d,2026-01-28,Ashby,sold,%d,GBP,hammer,,Oak chest\n", i, i
    printf "link%d,2026-01-28,Ashby,sold,50000,GBP,hammer,link%d,Elm chest\n", i, i + 1
  }
}' > sales.csv
awk 'BEGIN {
  print "date,from,to,rate"
  for (i = 0; i < 100000; i++) {
    printf "%d-%02d-%02d,GBP,USD,2\n", 2026 - int(i / 336), int(i / 28) % 12 + 1, i % 28 + 1
  }
}' > rates.csv
printf 'house,currency,since,above,percent\nAshby,GBP,,0,25\n' > premiums.csv

"$PROGRAM" sales.csv -c USD -p premiums.csv -r rates.csv > out
grep -qF 'Value range: USD 62,502.50 to 187,500.00' out
grep -qF 'Counted:     100,001 of 200,000 records' out
test "$(grep -cF 'latest sale is link1,' out)" = 99999
