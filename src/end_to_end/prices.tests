// Restating a price by its premium and its rate, and the gaps that leave a sale out.
import server/scenarios { run_command, write_file }
import ../main { all_files, reported, with_tool, write_sales }

test "the range may be in a currency other than dollars" with scenarios {
  with_tool(() => {
    write_sales("a,2026-03-02,A,sold,130,USD,total,,\nb,2026-03-02,Ashby's,sold,100,GBP,hammer,,")
    output = run_command("sales.csv -c GBP -p premiums.csv -r rates.csv").stdout
    expect output.starts_with("Value range: GBP 100.00 to 126.00, with buyer's premium\n")
    expect output.contains("Median:      GBP 113.00\n")
    expect output.contains("Counted at GBP 100.00, within the range.\n")
    expect output.contains("USD 130.00 = GBP 100.00, at 1.3 USD per GBP (2026-03-02)\n")
  })
}

test "an old rate is used only when it's allowed" with scenarios {
  with_tool(() => {
    write_sales("a,2026-04-03,A,sold,100,GBP,total,,")
    expect run_command(all_files).stdout
      .contains("Left out: the last GBP/USD rate, of 2026-03-02, was more than 31 days old.")
    expect run_command("{all_files} --max-rate-age 32").stdout.contains("Counted at USD 130.00")
  })
}

test "a rate lasts 31 days, tiers begin on their date, and a basis isn't guessed" with scenarios {
  with_tool(() => {
    write_sales("""
      A1,2026-02-01,Hale,sold,1000.00,GBP,total,,Oak chest
      B1,2026-02-02,Hale,sold,1000.00,GBP,total,,Elm chest
      C1,2026-01-10,Hale,sold,900.00,USD,unknown,,Pine chest
      D1,2025-12-31,Hale,sold,800.00,USD,hammer,,Ash chest
      E1,2026-01-01,Hale,sold,800.00,USD,hammer,,Yew chest
      """)
    write_file("premiums.csv", "house,currency,since,above,percent\nHale,USD,2026-01-01,0.00,25")
    write_file("rates.csv", "date,from,to,rate\n2026-01-01,GBP,USD,1.3")
    run = run_command("sales.csv --currency USD --premiums premiums.csv --rates rates.csv")
    expect run == reported("""
      Value range: USD 1,000.00 to 1,300.00, with buyer's premium
      Median:      USD 1,150.00
      Counted:     2 of 5 records
      Method:      from the lowest price to the highest

      Cautions
        - Fewer than five sales were counted, so the range is only a rough guide.
        - Left out for want of a price, premium or rate: B1, C1, D1.

      A1  2026-02-01  Hale  Oak chest
        Counted at USD 1,300.00, within the range.
        GBP 1,000.00 already includes the premium.
        GBP 1,000.00 = USD 1,300.00, at 1.3 USD per GBP (2026-01-01)

      B1  2026-02-02  Hale  Elm chest
        Left out: the last GBP/USD rate, of 2026-01-01, was more than 31 days old.

      C1  2026-01-10  Hale  Pine chest
        Left out: it isn't known whether its price includes the premium.

      D1  2025-12-31  Hale  Ash chest
        Left out: there's no USD premium for this house on this date.

      E1  2026-01-01  Hale  Yew chest
        Counted at USD 1,000.00, within the range.
        USD 800.00 hammer + 200.00 premium = USD 1,000.00
        The premium is 25% of 800.00.
      """)
  })
}

test "a rate from the sale's currency wins on its day, but not over a newer one" with scenarios {
  with_tool(() => {
    write_sales("""
      A1,2026-01-01,Hale,sold,1000.00,USD,total,,Oak chest
      B1,2026-03-13,Hale,sold,1000.00,USD,hammer,,Elm chest
      C1,2026-03-14,Hale,sold,1000.00,USD,total,,Pine chest
      D1,2026-03-14,Hale,sold,900.00,GBP,total,,Ash chest
      """)
    write_file(
      "premiums.csv",
      """
        house,currency,since,above,percent
        Hale,USD,,0.00,25
        Hale,USD,,600.00,12.5
        """,
    )
    write_file(
      "rates.csv",
      """
        date,from,to,rate
        2026-01-01,GBP,USD,1.3
        2026-01-01,USD,GBP,0.8
        2026-02-01,GBP,USD,1.3
        """,
    )
    run = run_command("sales.csv -c GBP -p premiums.csv -r rates.csv --max-rate-age 40")
    expect run == reported("""
      Value range: GBP 800.00 to 923.08, with buyer's premium
      Median:      GBP 900.00
      Counted:     3 of 4 records
      Method:      from the lowest price to the highest

      Cautions
        - Fewer than five sales were counted, so the range is only a rough guide.
        - Left out for want of a price, premium or rate: C1.

      A1  2026-01-01  Hale  Oak chest
        Counted at GBP 800.00, within the range.
        USD 1,000.00 already includes the premium.
        USD 1,000.00 = GBP 800.00, at 0.8 GBP per USD (2026-01-01)

      B1  2026-03-13  Hale  Elm chest
        Counted at GBP 923.08, within the range.
        USD 1,000.00 hammer + 200.00 premium = USD 1,200.00
        The premium is 25% of 600.00 + 12.5% of 400.00.
        USD 1,200.00 = GBP 923.08, at 1.3 USD per GBP (2026-02-01)

      C1  2026-03-14  Hale  Pine chest
        Left out: the last GBP/USD rate, of 2026-02-01, was more than 40 days old.

      D1  2026-03-14  Hale  Ash chest
        Counted at GBP 900.00, within the range.
        GBP 900.00 already includes the premium.
      """)
  })
}

test "a total too large to work out is left out, with that reason" with scenarios {
  with_tool(() => {
    write_sales("a,2026-03-02,A,sold,90000000000000000,GBP,total,,")
    expect run_command(all_files).stdout.contains("Left out: its total is too large to work out.")
  })
}

test "a sale that converts to 0.00 is a gap, and no earlier sale stands in" with scenarios {
  with_tool(() => {
    write_sales("""
      A1,2019-01-01,Hale,sold,800,USD,total,,Oak chest
      A2,2020-01-02,Hale,sold,1,JPY,total,A1,Oak coffer
      B1,2020-01-02,Hale,sold,1.24,JPY,total,,Elm chest
      B2,2021-01-01,Hale,sold,900,USD,total,B1,Elm coffer
      """)
    write_file("rates.csv", "date,from,to,rate\n2020-01-01,JPY,USD,0.004")
    expect run_command("sales.csv --currency USD --rates rates.csv") == reported("""
      Value range: USD 900.00 to 900.00, with buyer's premium
      Median:      USD 900.00
      Counted:     1 of 4 records
      Method:      from the lowest price to the highest

      Cautions
        - Fewer than five sales were counted, so the range is only a rough guide.
        - Left out for want of a price, premium or rate: A2.

      A1  2019-01-01  Hale  Oak chest
        Left out: the same piece's latest sale is A2, on 2020-01-02.
        USD 800.00 already includes the premium.

      A2  2020-01-02  Hale  Oak coffer
        Left out: it converts to USD 0.00.

      B1  2020-01-02  Hale  Elm chest
        Left out: the same piece's latest sale is B2, on 2021-01-01.
        It isn't restated, since it converts to USD 0.00.

      B2  2021-01-01  Hale  Elm coffer
        Counted at USD 900.00, within the range.
        USD 900.00 already includes the premium.
      """)
  })
}

test "a sale that converts to 0.01 counts" with scenarios {
  with_tool(() => {
    write_sales("""
      A1,2020-01-02,Hale,sold,1.24,JPY,total,,Oak chest
      B1,2020-01-02,Hale,sold,1.25,JPY,total,,Elm chest
      """)
    write_file("rates.csv", "date,from,to,rate\n2020-01-01,JPY,USD,0.004")
    expect run_command("sales.csv --currency USD --rates rates.csv") == reported("""
      Value range: USD 0.01 to 0.01, with buyer's premium
      Median:      USD 0.01
      Counted:     1 of 2 records
      Method:      from the lowest price to the highest

      Cautions
        - Fewer than five sales were counted, so the range is only a rough guide.
        - Left out for want of a price, premium or rate: A1.

      A1  2020-01-02  Hale  Oak chest
        Left out: it converts to USD 0.00.

      B1  2020-01-02  Hale  Elm chest
        Counted at USD 0.01, within the range.
        JPY 1.25 already includes the premium.
        JPY 1.25 = USD 0.01, at 0.004 USD per JPY (2020-01-01)
      """)
  })
}

test "a total of 0.00 is given in the range's currency" with scenarios {
  with_tool(() => {
    write_sales("a,2020-01-01,Hale,sold,0.99,JPY,total,,")
    write_file("rates.csv", "date,from,to,rate\n2020-01-01,GBP,JPY,200")
    run = run_command("sales.csv -c GBP -r rates.csv")
    expect run.exit_code == 1 and run.stdout.ends_with("  Left out: it converts to GBP 0.00.\n")
  })
}
