// Which records count, and the range that's drawn from them.
import server/scenarios { run_command }
import ../main { reported, with_tool, write_sales }

test "ten prices pass over two at each end, and half a cent in the median goes up" with scenarios {
  with_tool(() => {
    write_sales("""
      A1,2026-01-10,Hale,sold,1500.00,USD,total,,Oak chest
      A2,2026-01-11,Hale,sold,90.00,USD,total,,Elm chest
      A3,2026-01-12,Hale,sold,1200.01,USD,total,,Pine chest
      A4,2026-01-13,Hale,sold,2000.00,USD,total,,Walnut chest
      A5,2026-01-14,Hale,sold,1000.00,USD,total,,Ash chest
      A6,2026-01-15,Hale,sold,30000.00,USD,total,,Yew chest
      A7,2026-01-16,Hale,sold,1100.00,USD,total,,Cedar chest
      A8,2026-01-17,Hale,sold,800.00,USD,total,,Maple chest
      A9,2026-01-18,Hale,sold,1300.00,USD,total,,Cherry chest
      A10,2026-01-19,Hale,sold,2600.00,USD,total,,Teak chest
      """)
    run = run_command("sales.csv --currency USD")
    expect run == reported("""
      Value range: USD 1,000.00 to 2,000.00, with buyer's premium
      Median:      USD 1,250.01
      Counted:     10 of 10 records
      Method:      the middle prices, passing over 2 at each end

      A1  2026-01-10  Hale  Oak chest
        Counted at USD 1,500.00, within the range.
        USD 1,500.00 already includes the premium.

      A2  2026-01-11  Hale  Elm chest
        Counted at USD 90.00, below the range.
        USD 90.00 already includes the premium.

      A3  2026-01-12  Hale  Pine chest
        Counted at USD 1,200.01, within the range.
        USD 1,200.01 already includes the premium.

      A4  2026-01-13  Hale  Walnut chest
        Counted at USD 2,000.00, within the range.
        USD 2,000.00 already includes the premium.

      A5  2026-01-14  Hale  Ash chest
        Counted at USD 1,000.00, within the range.
        USD 1,000.00 already includes the premium.

      A6  2026-01-15  Hale  Yew chest
        Counted at USD 30,000.00, above the range.
        USD 30,000.00 already includes the premium.

      A7  2026-01-16  Hale  Cedar chest
        Counted at USD 1,100.00, within the range.
        USD 1,100.00 already includes the premium.

      A8  2026-01-17  Hale  Maple chest
        Counted at USD 800.00, below the range.
        USD 800.00 already includes the premium.

      A9  2026-01-18  Hale  Cherry chest
        Counted at USD 1,300.00, within the range.
        USD 1,300.00 already includes the premium.

      A10  2026-01-19  Hale  Teak chest
        Counted at USD 2,600.00, above the range.
        USD 2,600.00 already includes the premium.
      """)
  })
}

test "a withdrawn lot connects two sales, and one that's bought in replaces neither"
    with scenarios {
  with_tool(() => {
    write_sales("""
      A1,2020-01-10,Hale,sold,500.00,USD,total,,Oak chest
      A2,2022-01-10,Hale,withdrawn,9000.00,USD,total,A1,Oak coffer
      A3,2024-01-10,Hale,sold,800.00,USD,total,A2,Carved coffer
      A4,2026-01-10,Hale,bought in,7000.00,USD,total,A3,Carved oak coffer
      B1,2025-01-10,Hale,Passed,,USD,total,,Elm chest
      C1,2025-02-10,Hale,sold,1000.00,USD,total,,Pine chest
      """)
    run = run_command("sales.csv --currency USD")
    expect run == reported("""
      Value range: USD 800.00 to 1,000.00, with buyer's premium
      Median:      USD 900.00
      Counted:     2 of 6 records
      Method:      from the lowest price to the highest

      Cautions
        - Fewer than five sales were counted, so the range is only a rough guide.

      A1  2020-01-10  Hale  Oak chest
        Left out: the same piece's latest sale is A3, on 2024-01-10.
        USD 500.00 already includes the premium.

      A2  Oak coffer
        Left out: withdrawn from the auction. Its listed figure, 9000.00, is ignored.

      A3  2024-01-10  Hale  Carved coffer
        Counted at USD 800.00, within the range.
        USD 800.00 already includes the premium.

      A4  Carved oak coffer
        Left out: it didn't sell. Its listed figure, 7000.00, is ignored.

      B1  Elm chest
        Left out: it didn't sell.

      C1  2025-02-10  Hale  Pine chest
        Counted at USD 1,000.00, within the range.
        USD 1,000.00 already includes the premium.
      """)
  })
}

test "with nothing to count, it still explains each record, and exits with 1" with scenarios {
  with_tool(() => {
    write_sales("a,,,withdrawn,,,,,\nb,2026-01-01,A,sold,5,USD,hammer,,")
    run = run_command("sales.csv -c USD")
    expect run.exit_code == 1 and run.stdout.starts_with("Value range: none")
    expect run.stdout.contains("\na\n  Left out: withdrawn from the auction.\n")
    expect run.stdout.contains("  Left out: there's no USD premium for this house on this date.\n")
  })
}
