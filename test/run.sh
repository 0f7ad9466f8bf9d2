#!/bin/sh
# Tests the output and exit codes of the built program, $PROGRAM. It runs in an empty folder.
set -eu

# Runs a command, saves what it prints in the files out and err, and checks its exit code.
expect_exit() {
  expected_code=$1
  shift
  code=0
  "$@" > out 2> err || code=$?
  if [ "$code" != "$expected_code" ]; then
    echo "$*: expected exit code $expected_code, but got $code: $(cat err)"
    exit 1
  fi
}

expect_text() {
  grep -qF -- "$2" "$1" || { echo "expected '$2' in $1, but got: $(cat "$1")"; exit 1; }
}

cat > sales.csv <<'END'
id,date,house,status,price,currency,basis,earlier,description
a,2025-01-10,Ashby,sold,900,USD,total,,Oak chest
b,2026-01-10,Ashby,sold,1000,GBP,hammer,a,Oak chest
c,2026-01-10,Ashby,withdrawn,9000,USD,total,,Elm chest
d,2026-01-10,Ashby,sold,2000,USD,total,,Pine chest
END
printf 'house,currency,since,above,percent\nAshby,GBP,,0,25\n' > premiums.csv
printf 'date,from,to,rate\n2026-01-01,GBP,USD,1.2\n' > rates.csv

expect_exit 0 "$PROGRAM" sales.csv --currency USD --premiums premiums.csv --rates rates.csv
expect_text out 'Value range: USD 1,500.00 to 2,000.00'

expect_exit 1 "$PROGRAM" sales.csv --currency JPY
expect_text out 'Value range: none'

expect_exit 2 "$PROGRAM" missing --currency USD
expect_text err 'no such file or folder'

if [ -w /dev/full ]; then
  expect_exit 3 sh -c '"$0" sales.csv --currency USD > /dev/full' "$PROGRAM"
  expect_text err 'the report is incomplete'
fi

expect_exit 0 "$PROGRAM" --help
expect_text out usage
if grep -q repeated out; then echo 'the help says that an option can be repeated'; exit 1; fi
