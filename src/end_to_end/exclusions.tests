// Leaving sales out by --exclude. The requests that are refused are in options.tests.
import server/scenarios { CommandResult, run_command, write_file }
import ../main { reported, with_tool, write_sales }

test "an excluded sale doesn't count, and is shown with its reason and its price" with scenarios {
  with_tool(() => {
    write_sales("""
      A1,2026-01-10,Corwin & Hale,sold,9000.00,USD,total,,Walnut bureau
      B1,2026-02-11,Corwin & Hale,sold,10000.00,USD,total,,Burr walnut bureau
      C1,2026-03-12,Corwin & Hale,sold,12000.00,USD,total,,Bureau on bun feet
      D1,2026-04-13,Corwin & Hale,sold,3000.00,USD,total,,Bureau with a new top
      E1,2026-05-14,Corwin & Hale,sold,11000.00,USD,total,,Feather banded bureau
      F1,2026-06-15,Corwin & Hale,sold,14000.00,USD,total,,George I bureau
      """)
    run = run_command("sales.csv --currency USD --exclude 'D1, much restored'")
    expect run == reported("""
      Value range: USD 10,000.00 to 12,000.00, with buyer's premium
      Median:      USD 11,000.00
      Counted:     5 of 6 records
      Method:      the middle prices, passing over the lowest and the highest

      Cautions
        - Left out at your request: D1.

      A1  2026-01-10  Corwin & Hale  Walnut bureau
        Counted at USD 9,000.00, below the range.
        USD 9,000.00 already includes the premium.

      B1  2026-02-11  Corwin & Hale  Burr walnut bureau
        Counted at USD 10,000.00, within the range.
        USD 10,000.00 already includes the premium.

      C1  2026-03-12  Corwin & Hale  Bureau on bun feet
        Counted at USD 12,000.00, within the range.
        USD 12,000.00 already includes the premium.

      D1  2026-04-13  Corwin & Hale  Bureau with a new top
        Left out at your request: much restored
        USD 3,000.00 already includes the premium.

      E1  2026-05-14  Corwin & Hale  Feather banded bureau
        Counted at USD 11,000.00, within the range.
        USD 11,000.00 already includes the premium.

      F1  2026-06-15  Corwin & Hale  George I bureau
        Counted at USD 14,000.00, above the range.
        USD 14,000.00 already includes the premium.
      """)
  })
}

test "ids are matched and reasons tidied, and the caution follows the file" with scenarios {
  with_tool(() => {
    write_sales("""
      A1,2026-01-10,Corwin & Hale,sold,9000.00,USD,total,,Walnut bureau
      B1,2026-02-11,Corwin & Hale,sold,10000.00,USD,total,,Burr walnut bureau
      C1,2026-03-12,Corwin & Hale,sold,12000.00,USD,total,,Bureau on bun feet
      D1,2026-04-13,Ashby's,sold,2000.00,GBP,hammer,,Bureau in the George I style
      Ashby 12,2026-05-14,Ashby's,sold,48000.00,USD,total,,Bureau with an inventory mark
      """)
    write_file("premiums.csv", "house,currency,since,above,percent\nAshby's,GBP,,0.00,25")
    write_file("rates.csv", "date,from,to,rate\n2026-04-01,GBP,USD,1.3")
    run = run_command(
      "sales.csv --currency USD --premiums premiums.csv --rates rates.csv "
        + "--exclude 'ashby 12 ,royal provenance' --exclude 'd1,  a copy,   made c. 1900. '"
    )
    expect run == reported("""
      Value range: USD 9,000.00 to 12,000.00, with buyer's premium
      Median:      USD 10,000.00
      Counted:     3 of 5 records
      Method:      from the lowest price to the highest

      Cautions
        - Fewer than five sales were counted, so the range is only a rough guide.
        - Left out at your request: D1, Ashby 12.

      A1  2026-01-10  Corwin & Hale  Walnut bureau
        Counted at USD 9,000.00, within the range.
        USD 9,000.00 already includes the premium.

      B1  2026-02-11  Corwin & Hale  Burr walnut bureau
        Counted at USD 10,000.00, within the range.
        USD 10,000.00 already includes the premium.

      C1  2026-03-12  Corwin & Hale  Bureau on bun feet
        Counted at USD 12,000.00, within the range.
        USD 12,000.00 already includes the premium.

      D1  2026-04-13  Ashby's  Bureau in the George I style
        Left out at your request: a copy, made c. 1900.
        GBP 2,000.00 hammer + 500.00 premium = GBP 2,500.00
        The premium is 25% of 2,000.00.
        GBP 2,500.00 = USD 3,250.00, at 1.3 USD per GBP (2026-04-01)

      Ashby 12  2026-05-14  Ashby's  Bureau with an inventory mark
        Left out at your request: royal provenance
        USD 48,000.00 already includes the premium.
      """)
  })
}

test "an excluded id may begin with a dash, and a reason can't control the terminal"
    with scenarios {
  with_tool(() => {
    write_sales("-a,2026-01-01,A,sold,100,USD,total,,")
    expect run_command("sales.csv -c USD --exclude '-a, a\ncopy\u{1b}[2J'").stdout
      .contains("\n  Left out at your request: a copy\u{fffd}[2J\n")
  })
}

test "no sale stands in for an excluded latest one, and an earlier one keeps its reason"
    with scenarios {
  with_tool(() => {
    write_sales("""
      A1,2020-01-10,Hale,sold,500.00,USD,total,,Oak chest
      A2,2025-01-10,Hale,sold,9000.00,USD,total,A1,Oak coffer
      B1,2019-01-10,Hale,sold,600.00,USD,total,,Elm chest
      B2,2022-01-10,Hale,sold,5000.00,USD,total,B1,Elm coffer
      B3,2025-02-10,Hale,sold,900.00,USD,total,B2,Elm box
      """)
    run = run_command(
      "sales.csv -c USD --exclude 'A2, royal provenance' --exclude 'B2, a charity sale'"
    )
    expect run == reported("""
      Value range: USD 900.00 to 900.00, with buyer's premium
      Median:      USD 900.00
      Counted:     1 of 5 records
      Method:      from the lowest price to the highest

      Cautions
        - Fewer than five sales were counted, so the range is only a rough guide.
        - Left out at your request: A2, B2.

      A1  2020-01-10  Hale  Oak chest
        Left out: the same piece's latest sale is A2, on 2025-01-10.
        USD 500.00 already includes the premium.

      A2  2025-01-10  Hale  Oak coffer
        Left out at your request: royal provenance
        USD 9,000.00 already includes the premium.

      B1  2019-01-10  Hale  Elm chest
        Left out: the same piece's latest sale is B3, on 2025-02-10.
        USD 600.00 already includes the premium.

      B2  2022-01-10  Hale  Elm coffer
        Left out at your request: a charity sale
        USD 5,000.00 already includes the premium.

      B3  2025-02-10  Hale  Elm box
        Counted at USD 900.00, within the range.
        USD 900.00 already includes the premium.
      """)
  })
}

test "an excluded sale is in neither range, and a withdrawn or later lot isn't excluded"
    with scenarios {
  with_tool(() => {
    write_sales("""
      A1,2020-03-01,Corwin & Hale,sold,1000.00,USD,total,,Oak chest
      B1,2025-03-01,Corwin & Hale,sold,1200.00,USD,total,,Elm chest
      C1,2020-05-01,Corwin & Hale,sold,300.00,USD,total,,Pine chest
      D1,2026-02-01,Corwin & Hale,withdrawn,5000.00,USD,total,,Carved chest
      E1,2026-09-01,Corwin & Hale,sold,2000.00,USD,total,,Painted chest
      """)
    write_file("index.csv", "date,level\n2020-01-01,100\n2025-01-01,120\n2026-01-01,130")
    run = run_command(
      "sales.csv --currency USD --as-of 2026-06-30 --index index.csv "
        + "--exclude 'C1, softwood' --exclude 'D1, doubtful carving' --exclude 'E1, later paint'"
    )
    expect run == reported("""
      Value range: USD 1,300.00 to 1,300.00, with buyer's premium
      Median:      USD 1,300.00
      Counted:     2 of 5 records
      Method:      from the lowest price to the highest
      As of:       2026-06-30, at index level 130 (2026-01-01)
      Unadjusted:  USD 1,000.00 to 1,200.00, median 1,100.00

      Cautions
        - Fewer than five sales were counted, so the range is only a rough guide.
        - Sold after the valuation date: E1.
        - Left out at your request: C1.

      A1  2020-03-01  Corwin & Hale  Oak chest
        Counted at USD 1,300.00, within the range.
        USD 1,000.00 already includes the premium.
        USD 1,000.00 x 130 / 100 = USD 1,300.00, from the index level of 2020-01-01

      B1  2025-03-01  Corwin & Hale  Elm chest
        Counted at USD 1,300.00, within the range.
        USD 1,200.00 already includes the premium.
        USD 1,200.00 x 130 / 120 = USD 1,300.00, from the index level of 2025-01-01

      C1  2020-05-01  Corwin & Hale  Pine chest
        Left out at your request: softwood
        USD 300.00 already includes the premium.
        USD 300.00 x 130 / 100 = USD 390.00, from the index level of 2020-01-01

      D1  Carved chest
        Left out: withdrawn from the auction. Its listed figure, 5000.00, is ignored.

      E1  2026-09-01  Corwin & Hale  Painted chest
        Left out: it sold after the valuation date.
      """)
  })
}

test "an excluded sale that can't be restated says why, and isn't a gap" with scenarios {
  with_tool(() => {
    write_sales("""
      A1,2026-01-10,Corwin & Hale,sold,9000.00,USD,total,,Walnut bureau
      B1,2026-02-11,Corwin & Hale,sold,,USD,total,,Burr walnut bureau
      C1,2026-03-12,Corwin & Hale,sold,,USD,total,,Bureau on bun feet
      D1,2026-04-13,Lindt,sold,8000.00,CHF,total,,Schreibkommode
      """)
    run = run_command(
      "sales.csv --currency USD " + "--exclude 'B1, a marriage' --exclude 'D1, Swiss work'"
    )
    expect run == reported("""
      Value range: USD 9,000.00 to 9,000.00, with buyer's premium
      Median:      USD 9,000.00
      Counted:     1 of 4 records
      Method:      from the lowest price to the highest

      Cautions
        - Fewer than five sales were counted, so the range is only a rough guide.
        - Left out for want of a price, premium or rate: C1.
        - Left out at your request: B1, D1.

      A1  2026-01-10  Corwin & Hale  Walnut bureau
        Counted at USD 9,000.00, within the range.
        USD 9,000.00 already includes the premium.

      B1  2026-02-11  Corwin & Hale  Burr walnut bureau
        Left out at your request: a marriage
        It isn't restated, since its price wasn't disclosed.

      C1  2026-03-12  Corwin & Hale  Bureau on bun feet
        Left out: its price wasn't disclosed.

      D1  2026-04-13  Lindt  Schreibkommode
        Left out at your request: Swiss work
        It isn't restated, since there's no CHF/USD rate on or before this date.
      """)
  })
}

test "with every sale excluded, there's no range" with scenarios {
  with_tool(() => {
    write_sales("""
      D1,2026-04-13,Corwin & Hale,sold,3000.00,USD,total,,Bureau with a new top
      """)
    run = run_command("sales.csv --currency USD --exclude 'D1, much restored'")
    expect run == CommandResult {
      ..reported("""
        Value range: none, since no sale could be counted
        Counted:     0 of 1 record

        Cautions
          - Left out at your request: D1.

        D1  2026-04-13  Corwin & Hale  Bureau with a new top
          Left out at your request: much restored
          USD 3,000.00 already includes the premium.
        """),
      exit_code: 1,
    }
  })
}
