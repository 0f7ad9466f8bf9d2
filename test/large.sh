#!/bin/sh
# Runs the built program on far more than an appraiser would gather: 200,000 records, half of them
# in one chain of references, 100,000 rates, as many index levels, and 10,000 exclusions.
set -eu

awk 'BEGIN {
  print "id,date,house,status,price,currency,basis,earlier,description"
  for (i = 1; i <= 100000; i++) {
    printf "lone%d,2026-01-28,Ashby,sold,%d,GBP,hammer,,Oak chest\n", i, i
    printf "link%d,2026-01-28,Ashby,sold,50000,GBP,hammer,link%d,Elm chest\n", i, i + 1
  }
}' > sales.csv
awk 'BEGIN {
  print "date,from,to,rate"
  for (i = 0; i < 100000; i++) {
    printf "%d-%02d-%02d,GBP,USD,2\n", 2026 - int(i / 336), int(i / 28) % 12 + 1, i % 28 + 1
  }
}' > rates.csv
printf 'house,currency,since,above,percent\nAshby,GBP,,0,25\n' > premiums.csv

"$PROGRAM" sales.csv -c USD -p premiums.csv -r rates.csv > out
grep -qF 'Value range: USD 62,502.50 to 187,500.00' out
grep -qF 'Counted:     100,001 of 200,000 records' out
test "$(grep -cF 'latest sale is link1,' out)" = 99999

# The cheapest 9,999 sales are excluded, and so is the chain's latest, which no other stands in for.
requests=$(awk 'BEGIN { for (i = 9999; i >= 1; i--) printf "--exclude=lone%d,worn\n", i }')
"$PROGRAM" sales.csv -c USD -p premiums.csv -r rates.csv --exclude 'link1, a copy' $requests > out
grep -qF 'Value range: USD 81,250.00 to 193,750.00' out
grep -qF 'Counted:     90,001 of 200,000 records' out
grep -qF 'Left out at your request: lone1, link1, lone2,' out
test "$(grep -cF 'Left out at your request: worn' out)" = 9999

# The index doubles on the valuation date.
awk -F, 'NR == 1 { print "date,level" } NR > 1 { print $1 "," ($1 == "2026-02-01" ? 200 : 100) }' \
  rates.csv > index.csv
"$PROGRAM" sales.csv -c USD -p premiums.csv -r rates.csv --as-of 2026-02-01 --index index.csv > out
grep -qF 'Value range: USD 125,005.00 to 375,000.00' out
grep -qF 'Unadjusted:  USD 62,502.50 to 187,500.00' out
test "$(grep -cF ' x 200 / 100 = ' out)" = 200000

# As of the day before the sales, they're all left out.
code=0
"$PROGRAM" sales.csv -c USD --as-of 2026-01-27 --index index.csv > out || code=$?
test "$code" = 1
grep -qF 'Sold after the valuation date: lone1, link1, lone2,' out
test "$(grep -cF 'it sold after the valuation date.' out)" = 200000

# As many again, all on one day and joined by one missing id, with every other one worth nothing.
awk 'BEGIN {
  print "id,date,house,status,price,currency,basis,earlier,description"
  for (i = 1; i <= 200000; i++) {
    printf "s%d,2026-01-28,Ashby,sold,%s,JPY,total,lot 0-1,\n", i, i % 2 ? "1000" : "1"
  }
}' > sales.csv
printf 'date,from,to,rate\n2026-01-28,JPY,USD,0.004\n' > rates.csv

"$PROGRAM" sales.csv -c USD -r rates.csv > out
grep -qF 'Value range: USD 4.00 to 4.00' out
grep -qF 's199999, s200000 are treated as one piece, since each refers to lot 0-1,' out
grep -qF 's199999, s200000 are sales of one piece on 2026-01-28' out
test "$(grep -cF 'it converts to USD 0.00.' out)" = 100000

# One more record names them all, with no semicolons.
awk 'BEGIN {
  printf "last,,,withdrawn,,,,"
  for (i = 1; i <= 200000; i++) printf "s%d ", i
  print ","
}' >> sales.csv
code=0
"$PROGRAM" sales.csv -c USD -r rates.csv > out 2> err || code=$?
test "$code" = 2
test ! -s out
grep -qF 'line 200002: earlier has' err
grep -qF 'ids are separated by semicolons' err
