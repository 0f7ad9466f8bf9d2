// Bringing prices up to the valuation date, by --index.
import server/scenarios { CommandResult, run_command, write_file }
import ../main { reported, with_tool, write_sales }

test "adjusted prices make the range, and the unadjusted range is given too" with scenarios {
  with_tool(() => {
    write_sales("""
      A1,2006-05-10,Hale,sold,400.00,USD,total,,Oak chest
      A2,2016-03-12,Ashby's,sold,800.00,GBP,hammer,A1,Oak coffer
      B1,2006-09-01,Hale,sold,700.00,USD,total,,Elm chest
      C1,2020-01-01,Hale,sold,1000.00,USD,total,,Walnut chest
      D1,2026-06-30,Hale,sold,1200.00,USD,total,,Pine chest
      E1,2020-11-20,Hale,sold,2400.00,USD,hammer,,Inlaid chest
      F1,2026-01-15,Hale,withdrawn,60000.00,USD,total,,Painted chest
      """)
    write_file(
      "premiums.csv",
      """
        house,currency,since,above,percent
        Ashby's,GBP,,0.00,25
        Hale,USD,,0.00,20
        """,
    )
    write_file("rates.csv", "date,from,to,rate\n2016-03-01,GBP,USD,1.4")
    write_file(
      "index.csv",
      """
        date,level
        2026-01-01,130
        2006-01-01,62.5
        2026-07-01,999
        2020-01-01,100
        2016-01-01,90
        """,
    )
    run = run_command(
      "sales.csv -c USD -p premiums.csv -r rates.csv --as-of 2026-06-30 --index index.csv"
    )
    expect run == reported("""
      Value range: USD 1,300.00 to 2,022.22, with buyer's premium
      Median:      USD 1,456.00
      Counted:     5 of 7 records
      Method:      the middle prices, passing over the lowest and the highest
      As of:       2026-06-30, at index level 130 (2026-01-01)
      Unadjusted:  USD 1,000.00 to 1,400.00, median 1,200.00

      A1  2006-05-10  Hale  Oak chest
        Left out: the same piece's latest sale is A2, on 2016-03-12.
        USD 400.00 already includes the premium.
        USD 400.00 x 130 / 62.5 = USD 832.00, from the index level of 2006-01-01

      A2  2016-03-12  Ashby's  Oak coffer
        Counted at USD 2,022.22, within the range.
        GBP 800.00 hammer + 200.00 premium = GBP 1,000.00
        The premium is 25% of 800.00.
        GBP 1,000.00 = USD 1,400.00, at 1.4 USD per GBP (2016-03-01)
        USD 1,400.00 x 130 / 90 = USD 2,022.22, from the index level of 2016-01-01

      B1  2006-09-01  Hale  Elm chest
        Counted at USD 1,456.00, within the range.
        USD 700.00 already includes the premium.
        USD 700.00 x 130 / 62.5 = USD 1,456.00, from the index level of 2006-01-01

      C1  2020-01-01  Hale  Walnut chest
        Counted at USD 1,300.00, within the range.
        USD 1,000.00 already includes the premium.
        USD 1,000.00 x 130 / 100 = USD 1,300.00, from the index level of 2020-01-01

      D1  2026-06-30  Hale  Pine chest
        Counted at USD 1,200.00, below the range.
        USD 1,200.00 already includes the premium.
        USD 1,200.00 x 130 / 130 = USD 1,200.00, from the index level of 2026-01-01

      E1  2020-11-20  Hale  Inlaid chest
        Counted at USD 3,744.00, above the range.
        USD 2,400.00 hammer + 480.00 premium = USD 2,880.00
        The premium is 20% of 2,400.00.
        USD 2,880.00 x 130 / 100 = USD 3,744.00, from the index level of 2020-01-01

      F1  Painted chest
        Left out: withdrawn from the auction. Its listed figure, 60000.00, is ignored.
      """)
  })
}

test "with an index and only later sales, the summary gives the level" with scenarios {
  with_tool(() => {
    write_sales("""
      A1,2025-01-01,Hale,sold,500.00,USD,total,,Oak chest
      A2,2025-01-01,Hale,sold,900.00,USD,total,X9,Oak coffer
      A3,2025-01-01,Hale,sold,700.00,USD,total,X9,Carved coffer
      """)
    write_file("index.csv", "date,level\n2024-12-31,1234.5")
    run = run_command("sales.csv -c USD --as-of 2024-12-31 --index index.csv")
    expect run == CommandResult {
      ..reported("""
        Value range: none, since no sale could be counted
        Counted:     0 of 3 records
        As of:       2024-12-31, at index level 1234.5 (2024-12-31)

        Cautions
          - A2 refers to X9, which isn't in the file. Check its spelling.
          - A3 refers to X9, which isn't in the file. Check its spelling.
          - A2, A3 are treated as one piece, since each refers to X9, which isn't in the file.
          - Sold after the valuation date: A1, A2, A3.

        A1  2025-01-01  Hale  Oak chest
          Left out: it sold after the valuation date.

        A2  2025-01-01  Hale  Oak coffer
          Left out: it sold after the valuation date.

        A3  2025-01-01  Hale  Carved coffer
          Left out: it sold after the valuation date.
        """),
      exit_code: 1,
    }
  })
}

test "a sale with no usable level is a gap, and no earlier sale stands in" with scenarios {
  with_tool(() => {
    write_sales("""
      A1,2018-12-31,Hale,sold,500.00,USD,total,,Oak chest
      B1,2020-01-02,Hale,sold,1000.00,USD,total,,Elm chest
      C1,2019-06-01,Hale,sold,700.00,USD,total,,Pine box
      C2,2020-01-03,Hale,sold,900.00,USD,total,C1,Painted box
      D1,2010-01-01,Hale,sold,800.00,CHF,total,,Walnut chest
      E1,2015-01-01,Hale,sold,600.00,USD,total,,Inlaid chest
      E2,2024-02-01,Hale,sold,1100.00,USD,total,E1,Inlaid coffer
      """)
    write_file("index.csv", "date,level\n2019-01-01,200\n2024-01-01,150")
    run = run_command("sales.csv -c USD --as-of 2024-06-30 --index index.csv")
    expect run == reported("""
      Value range: USD 750.00 to 1,100.00, with buyer's premium
      Median:      USD 925.00
      Counted:     2 of 7 records
      Method:      from the lowest price to the highest
      As of:       2024-06-30, at index level 150 (2024-01-01)
      Unadjusted:  USD 1,000.00 to 1,100.00, median 1,050.00

      Cautions
        - Fewer than five sales were counted, so the range is only a rough guide.
        - Left out for want of a price, premium, rate or index level: A1, C2, D1.

      A1  2018-12-31  Hale  Oak chest
        Left out: there's no index level on or before this date.

      B1  2020-01-02  Hale  Elm chest
        Counted at USD 750.00, within the range.
        USD 1,000.00 already includes the premium.
        USD 1,000.00 x 150 / 200 = USD 750.00, from the index level of 2019-01-01

      C1  2019-06-01  Hale  Pine box
        Left out: the same piece's latest sale is C2, on 2020-01-03.
        USD 700.00 already includes the premium.
        USD 700.00 x 150 / 200 = USD 525.00, from the index level of 2019-01-01

      C2  2020-01-03  Hale  Painted box
        Left out: the last index level, of 2019-01-01, was more than 366 days old.

      D1  2010-01-01  Hale  Walnut chest
        Left out: there's no CHF/USD rate on or before this date.

      E1  2015-01-01  Hale  Inlaid chest
        Left out: the same piece's latest sale is E2, on 2024-02-01.
        It isn't restated, since there's no index level on or before this date.

      E2  2024-02-01  Hale  Inlaid coffer
        Counted at USD 1,100.00, within the range.
        USD 1,100.00 already includes the premium.
        USD 1,100.00 x 150 / 150 = USD 1,100.00, from the index level of 2024-01-01
      """)
  })
}

test "an adjusted price is rounded after the conversion, and 0.00 is a gap" with scenarios {
  with_tool(() => {
    write_sales("""
      A1,2020-01-01,Hale,sold,0.01,USD,total,,Oak chest
      B1,2021-01-01,Hale,sold,1000.01,USD,total,,Elm chest
      C1,2021-01-02,Hale,sold,0.01,USD,total,,Pine box
      D1,2021-01-03,Hale,sold,900.00,USD,total,,Walnut chest
      E1,2021-01-01,Hale,sold,100.01,GBP,total,,Inlaid chest
      """)
    write_file("rates.csv", "date,from,to,rate\n2021-01-01,GBP,USD,1.5")
    write_file("index.csv", "date,level\n2020-01-01,300\n2021-01-01,200\n2022-01-01,100")
    run = run_command(
      "sales.csv -c USD -r rates.csv --as-of 2022-01-02 --index index.csv --max-index-age 1"
    )
    expect run == reported("""
      Value range: USD 0.01 to 500.01, with buyer's premium
      Median:      USD 75.01
      Counted:     3 of 5 records
      Method:      from the lowest price to the highest
      As of:       2022-01-02, at index level 100 (2022-01-01)
      Unadjusted:  USD 0.01 to 1,000.01, median 150.02

      Cautions
        - Fewer than five sales were counted, so the range is only a rough guide.
        - The prices are scattered: the top of the range is more than twice the bottom.
        - Left out for want of a price, premium, rate or index level: A1, D1.

      A1  2020-01-01  Hale  Oak chest
        Left out: it's adjusted to USD 0.00.

      B1  2021-01-01  Hale  Elm chest
        Counted at USD 500.01, within the range.
        USD 1,000.01 already includes the premium.
        USD 1,000.01 x 100 / 200 = USD 500.01, from the index level of 2021-01-01

      C1  2021-01-02  Hale  Pine box
        Counted at USD 0.01, within the range.
        USD 0.01 already includes the premium.
        USD 0.01 x 100 / 200 = USD 0.01, from the index level of 2021-01-01

      D1  2021-01-03  Hale  Walnut chest
        Left out: the last index level, of 2021-01-01, was more than 1 day old.

      E1  2021-01-01  Hale  Inlaid chest
        Counted at USD 75.01, within the range.
        GBP 100.01 already includes the premium.
        GBP 100.01 = USD 150.02, at 1.5 USD per GBP (2021-01-01)
        USD 150.02 x 100 / 200 = USD 75.01, from the index level of 2021-01-01
      """)
  })
}

test "with an index, a price may be too large at either step, or convert to 0.00" with scenarios {
  with_tool(() => {
    write_sales("""
      A1,2026-01-01,Hale,sold,90000000000000000.00,USD,hammer,,Oak chest
      B1,2025-01-01,Hale,sold,90000000000000000.00,USD,total,,Elm chest
      C1,2020-01-01,Hale,sold,1.00,JPY,total,,Pine chest
      D1,2025-01-01,Hale,sold,800.00,USD,hammer,,Ash chest
      """)
    write_file("premiums.csv", "house,currency,since,above,percent\nHale,USD,,0.00,25")
    write_file("rates.csv", "date,from,to,rate\n2020-01-01,JPY,USD,0.004")
    write_file("index.csv", "date,level\n2025-01-01,100\n2026-01-01,110")
    run = run_command(
      "sales.csv -c USD -p premiums.csv -r rates.csv --as-of 2026-01-31 --index index.csv"
    )
    expect run == reported("""
      Value range: USD 1,100.00 to 1,100.00, with buyer's premium
      Median:      USD 1,100.00
      Counted:     1 of 4 records
      Method:      from the lowest price to the highest
      As of:       2026-01-31, at index level 110 (2026-01-01)
      Unadjusted:  USD 1,000.00 to 1,000.00, median 1,000.00

      Cautions
        - Fewer than five sales were counted, so the range is only a rough guide.
        - Left out for want of a price, premium, rate or index level: A1, B1, C1.

      A1  2026-01-01  Hale  Oak chest
        Left out: its total is too large to work out.

      B1  2025-01-01  Hale  Elm chest
        Left out: its total is too large to work out.

      C1  2020-01-01  Hale  Pine chest
        Left out: it converts to USD 0.00.

      D1  2025-01-01  Hale  Ash chest
        Counted at USD 1,100.00, within the range.
        USD 800.00 hammer + 200.00 premium = USD 1,000.00
        The premium is 25% of 800.00.
        USD 1,000.00 x 110 / 100 = USD 1,100.00, from the index level of 2025-01-01
      """)
  })
}
