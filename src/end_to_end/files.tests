// Reading the files: their mistakes, the order of tiers, stray quotes and separators.
import server/scenarios { run_command, write_file }
import ../main { all_files, refused, reported, with_tool, write_sales }

test "a mistake names its file and line, and no range is printed" with scenarios {
  with_tool(() => {
    write_file("rates.csv", "date,from,to,rate\n1/2/26,GBP,USD,1.3")
    expect run_command(all_files)
      == refused(`rates.csv, line 2: date is "1/2/26", but should be a date such as 2026-03-31`)
    expect run_command("x.csv -c USD") == refused("x.csv: no such file or folder")
    expect run_command("sales.csv -c dollars") == refused("--currency should be a code such as USD")
    expect run_command("sales.csv").exit_code == 2
  })
}

test "a mistake in the index names its file and line" with scenarios {
  with_tool(() => {
    write_file("index.csv", "date,level\n2020-01-01,100\n2020-01-01,100.0\n2020-01-01,101")
    expect run_command(
      "sales.csv -c USD --as-of {each("2020-06-30", "2019-06-30")} --index index.csv"
    ) == refused("index.csv, line 4: line 2 has a different level for the same day")
  })
}

test "a level that's too large is refused for that reason, with the limit" with scenarios {
  with_tool(() => {
    write_sales("A1,2025-01-10,Ashby,sold,9000.00,USD,total,,Walnut bureau")
    write_file("index.csv", "date,level\n2025-01-01,9000000\n2026-01-01,10000000\n")
    expect run_command("sales.csv --currency USD --as-of 2026-02-01 --index index.csv") == refused(
      `index.csv, line 3: level is "10000000", which is too large: `
        + "the limit is 9223372.036854775807"
    )
  })
}

test "ids with no semicolon between them don't count a piece three times" with scenarios {
  with_tool(() => {
    write_sales("""
      A1,2020-01-01,Hale,sold,100,USD,total,,Oak chest
      A2,2021-01-01,Hale,sold,200,USD,total,,Oak coffer
      A3,2022-01-01,Hale,sold,900,USD,total,A1 A2,Carved chest
      """)
    expect run_command("sales.csv --currency USD")
      == refused(`sales.csv, line 4: earlier has "A1 A2", but ids are separated by semicolons`)

    write_sales("""
      A3,2022-01-01,Hale,sold,900,USD,total,see a1/A2,Carved chest
      A1,2020-01-01,Hale,sold,100,USD,total,,Oak chest
      A2,,,withdrawn,200,,,,Oak coffer
      """)
    expect run_command("sales.csv --currency USD")
      == refused(`sales.csv, line 2: earlier has "see a1/A2", but ids are separated by semicolons`)
  })
}

test "a tier whose date wasn't repeated is refused" with scenarios {
  with_tool(() => {
    write_sales("A1,2026-01-10,Ashby,sold,100000.00,USD,hammer,,Walnut bureau")
    write_file(
      "premiums.csv",
      """
        house,currency,since,above,percent
        Ashby,USD,,0.00,25
        Ashby,USD,2025-01-01,0.00,26
        Ashby,USD,,10000.00,20
        """,
    )
    expect run_command("sales.csv --currency USD --premiums premiums.csv") == refused(
      "premiums.csv, line 4: since is blank, but the tier before it for this house and currency "
        + "has a date. Fill in its since, or move it under the other undated tiers"
    )
  })
}

test "undated tiers may follow dated ones, and be apart from each other" with scenarios {
  with_tool(() => {
    write_sales("""
      A1,2026-01-10,Ashby,sold,100000.00,USD,hammer,,Walnut bureau
      A2,2024-06-01,Ashby,sold,100000.00,USD,hammer,,Oak bureau
      """)
    write_file(
      "premiums.csv",
      """
        house,currency,since,above,percent
        Ashby,USD,2025-01-01,0.00,26
        Ashby,USD,2025-01-01,10000.00,20
        Ashby,USD,,0.00,25
        Ashby,GBP,2025-01-01,0.00,27
        Corwin,USD,2025-01-01,0.00,28
        Ashby,USD,,5000.00,15
        """,
    )
    expect run_command("sales.csv --currency USD --premiums premiums.csv") == reported("""
      Value range: USD 115,500.00 to 120,600.00, with buyer's premium
      Median:      USD 118,050.00
      Counted:     2 of 2 records
      Method:      from the lowest price to the highest

      Cautions
        - Fewer than five sales were counted, so the range is only a rough guide.

      A1  2026-01-10  Ashby  Walnut bureau
        Counted at USD 120,600.00, within the range.
        USD 100,000.00 hammer + 20,600.00 premium = USD 120,600.00
        The premium is 26% of 10,000.00 + 20% of 90,000.00.

      A2  2024-06-01  Ashby  Oak bureau
        Counted at USD 115,500.00, within the range.
        USD 100,000.00 hammer + 15,500.00 premium = USD 115,500.00
        The premium is 25% of 5,000.00 + 15% of 95,000.00.
      """)
  })
}

test "a stray quote in the header doesn't lose a record" with scenarios {
  with_tool(() => {
    write_file(
      "sales.csv",
      """
        id,date,house,status,price,currency,basis,earlier,description,"width
        A1,2025-01-10,Ashby,sold,9000,USD,total,,Oak chest,36"
        A2,2026-01-11,Ashby,sold,10000,USD,total,,Elm chest,
        """,
    )
    expect run_command("sales.csv --currency USD")
      == refused("sales.csv, line 1: a quote isn't closed until a later row")
  })
}

test "punctuation in a description doesn't get the sales refused" with scenarios {
  with_tool(() => {
    write_file(
      "sales.csv",
      """
        id;date;house;status;price;currency;basis;earlier;description
        A1;2026-01-10;Ashby;sold;9000;USD;total;;"Walnut bureau, English
        Restored, later feet"
        A2;2026-01-11;Ashby;sold;10000;USD;total;;"Oak bureau, Welsh
        Hartley Hall, Kent"
        """,
    )
    expect run_command("sales.csv --currency USD") == reported("""
      Value range: USD 9,000.00 to 10,000.00, with buyer's premium
      Median:      USD 9,500.00
      Counted:     2 of 2 records
      Method:      from the lowest price to the highest

      Cautions
        - Fewer than five sales were counted, so the range is only a rough guide.

      A1  2026-01-10  Ashby  Walnut bureau, English Restored, later feet
        Counted at USD 9,000.00, within the range.
        USD 9,000.00 already includes the premium.

      A2  2026-01-11  Ashby  Oak bureau, Welsh Hartley Hall, Kent
        Counted at USD 10,000.00, within the range.
        USD 10,000.00 already includes the premium.
      """)
  })
}

test "punctuation in a column that's ignored doesn't get rates or levels refused" with scenarios {
  with_tool(() => {
    write_sales("A1,2025-01-10,Ashby,sold,8000.00,GBP,total,,Walnut bureau")
    write_file(
      "rates.csv",
      """
        date;from;to;rate;"Source
        (name, page)"
        2025-01-02;GBP;USD;1.25;Bank, 4
        """,
    )
    write_file(
      "index.csv",
      """
        date;level;Source, title, page, note
        2025-01-01;100;ONS, CPI
        2026-01-01;110;ONS, CPI
        """,
    )
    run = run_command("sales.csv -c USD --rates rates.csv --as-of 2026-02-01 --index index.csv")
    expect run == reported("""
      Value range: USD 11,000.00 to 11,000.00, with buyer's premium
      Median:      USD 11,000.00
      Counted:     1 of 1 record
      Method:      from the lowest price to the highest
      As of:       2026-02-01, at index level 110 (2026-01-01)
      Unadjusted:  USD 10,000.00 to 10,000.00, median 10,000.00

      Cautions
        - Fewer than five sales were counted, so the range is only a rough guide.

      A1  2025-01-10  Ashby  Walnut bureau
        Counted at USD 11,000.00, within the range.
        GBP 8,000.00 already includes the premium.
        GBP 8,000.00 = USD 10,000.00, at 1.25 USD per GBP (2025-01-02)
        USD 10,000.00 x 110 / 100 = USD 11,000.00, from the index level of 2025-01-01
      """)
  })
}

test "punctuation in a description doesn't get the wrong column called missing" with scenarios {
  with_tool(() => {
    write_file(
      "sales.csv",
      """
        id;date;house;status;price;currency;earlier;description
        A1;2026-01-10;Ashby;sold;9000;USD;;"Walnut bureau, English
        Restored, later feet"
        A2;2026-01-11;Ashby;sold;10000;USD;;"Oak bureau, Welsh
        Hartley Hall, Kent"
        """,
    )
    expect run_command("sales.csv --currency USD")
      == refused(`sales.csv, line 1: the header has no column named "basis"`)
  })
}

test "a heading that lists every column with commas gets the file split at commas" with scenarios {
  with_tool(() => {
    write_sales("A1,2025-01-10,Hale,sold,900.00,USD,total,,Oak chest")
    write_file("index.csv", "date;level;Source, date, level\n2025-01-01;100;ONS")
    run = run_command("sales.csv --currency USD --as-of 2025-02-01 --index index.csv")
    expect run
      == refused("index.csv, line 2: a row has a different number of cells than the header")
  })
}
