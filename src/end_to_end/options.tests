// Options that are repeated, missing or wrong, and the help.
import server/scenarios { CommandResult, run_command, write_file }
import ../main { all_files, example_report, refused, with_tool, write_sales }

test "a second file of rates doesn't silently replace the first" with scenarios {
  with_tool(() => {
    write_sales("""
      A1,2020-01-01,Hale,sold,1000,GBP,total,,Oak chest
      B1,2020-01-01,Hale,sold,1000,EUR,total,,Elm chest
      """)
    write_file("pounds.csv", "date,from,to,rate\n2020-01-01,GBP,USD,1.3")
    write_file("euros.csv", "date,from,to,rate\n2020-01-01,EUR,USD,1.1")
    expect run_command("sales.csv --currency USD -r pounds.csv --rates euros.csv")
      == refused("--rates: can only be given once (see --help)")
  })
}

table Spelling | rates: Str | premiums: Str {
  long         | "--rates " | "--premiums "
  long_joined  | "--rates=" | "--premiums="
  short        | "-r "      | "-p "
  short_joined | "-r"       | "-p"
}

type Spellings = List<Spelling> where it.size <= 2

test "every file that's named is used, or else its option is refused" (
  rates: (Spelling, Spellings),
  premiums: (Spelling, Spellings),
) with scenarios {
  with_tool(() => {
    var words: List<Text> = ["{rates.0.rates}rates.csv", "{premiums.0.premiums}premiums.csv"]
    words.append(["sales.csv", "-c USD"])
    words.append(rates.1.map(form => "{form.rates}rates.csv"))
    words.append(premiums.1.map(form => "{form.premiums}premiums.csv"))
    expect run_command(words.join(" "))
      == if not premiums.1.is_empty() {
        refused("--premiums: can only be given once (see --help)")
      } else if not rates.1.is_empty() {
        refused("--rates: can only be given once (see --help)")
      } else {
        CommandResult { stdout: example_report.utf8_lossy() }
      }
  })
}

test "an option that isn't a file may be given again, and the last counts" with scenarios {
  with_tool(() => {
    expect run_command("-c GBP --max-rate-age 0 {all_files} --max-rate-age 31")
      == CommandResult { stdout: example_report.utf8_lossy() }
  })
}

test "a bad valuation date is refused" with scenarios {
  with_tool(() => {
    date =
      each("2026-02-29", "2026-6-30", "30/06/2026", "2026", "+2026-06-30", "2026-06-30T12:00", "")
    run = run_command("{all_files} --as-of={date}")
    expect run.exit_code == 2 and run.stdout == "" and run.stderr.starts_with("comps: --as-of")
  })
}

test "an index needs a valuation date, one file, and a level for that date" with scenarios {
  with_tool(() => {
    write_sales("A1,2020-01-01,Hale,sold,1000.00,USD,total,,Oak chest")
    write_file("index.csv", "date,level\n2020-01-01,100\n2021-01-03,110")
    indexed = "sales.csv -c USD --index index.csv"
    expect run_command(indexed) == refused("--as-of is needed with --index")
    expect run_command("{indexed} --as-of 2020-06-30 --index=index.csv")
      == refused("--index: can only be given once (see --help)")
    expect run_command("{indexed} --as-of 2019-12-31")
      == refused("--index has no level for 2019-12-31: it has none on or before that day")
    expect run_command("{indexed} --as-of 2021-01-02") == refused(
      "--index has no level for 2021-01-02: the last, of 2020-01-01, was more than 366 days old"
    )
    expect run_command("{indexed} --as-of 2021-01-01").exit_code == 0
    expect run_command("{indexed} --as-of 2021-01-02 --max-index-age 367").exit_code == 0
  })
}

test "a limit on a level's age does nothing without an index" with scenarios {
  with_tool(() => {
    expect run_command("{all_files} --max-index-age 0")
      == CommandResult { stdout: example_report.utf8_lossy() }
  })
}

test "an unknown id, a missing reason and a record that's named twice are refused" with scenarios {
  with_tool(() => {
    write_sales("""
      A1,2026-01-10,Corwin & Hale,sold,9000.00,USD,total,,Walnut bureau
      B1,2026-02-11,Corwin & Hale,sold,10000.00,USD,total,,Burr walnut bureau
      """)
    command = "sales.csv --currency USD --exclude"
    expect run_command("{command} 'D1, much restored'")
      == refused(`--exclude: no record has the id "D1"`)
    expect run_command("{command} A1") == refused("--exclude: A1 needs a reason, after a comma")
    expect run_command("{command} 'A1, much restored' --exclude 'a1, too small'")
      == refused("--exclude: A1 is named twice")
  })
}

test "the help shows how to exclude a sale" with scenarios {
  with_tool(() => {
    expect run_command("--help").stdout.contains(`--exclude "ID, REASON"`)
  })
}
