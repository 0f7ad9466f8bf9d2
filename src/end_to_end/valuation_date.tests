// Valuing as of a date, by --as-of.
import server/scenarios { run_command }
import ../main { reported, with_tool, write_sales }

test "a piece counts at its latest sale by the valuation date" with scenarios {
  with_tool(() => {
    write_sales("""
      A1,2020-01-01,Hale,sold,500.00,USD,total,,Oak chest
      A2,2024-06-30,Hale,sold,1000.00,USD,total,A1,Oak coffer
      A3,2024-07-01,Hale,sold,9000.00,USD,total,A2,Carved coffer
      B1,2062-03-01,Hale,sold,,USD,total,,Elm chest
      C1,2023-05-05,Hale,sold,1200.00,USD,total,,Elm chest
      D1,2019-02-02,Hale,sold,300.00,USD,total,,Pine box
      D2,2022-02-02,Hale,sold,800.00,USD,total,,Painted box
      D3,2025-02-02,Hale,sold,4000.00,USD,total,D1;D2,Painted pine box
      """)
    run = run_command("sales.csv -c USD --as-of 2024-06-30")
    expect run == reported("""
      Value range: USD 800.00 to 1,200.00, with buyer's premium
      Median:      USD 1,000.00
      Counted:     3 of 8 records
      Method:      from the lowest price to the highest
      As of:       2024-06-30

      Cautions
        - Fewer than five sales were counted, so the range is only a rough guide.
        - Sold after the valuation date: A3, B1, D3.

      A1  2020-01-01  Hale  Oak chest
        Left out: the same piece's latest sale is A2, on 2024-06-30.
        USD 500.00 already includes the premium.

      A2  2024-06-30  Hale  Oak coffer
        Counted at USD 1,000.00, within the range.
        USD 1,000.00 already includes the premium.

      A3  2024-07-01  Hale  Carved coffer
        Left out: it sold after the valuation date.

      B1  2062-03-01  Hale  Elm chest
        Left out: it sold after the valuation date.

      C1  2023-05-05  Hale  Elm chest
        Counted at USD 1,200.00, within the range.
        USD 1,200.00 already includes the premium.

      D1  2019-02-02  Hale  Pine box
        Left out: the same piece's latest sale is D2, on 2022-02-02.
        USD 300.00 already includes the premium.

      D2  2022-02-02  Hale  Painted box
        Counted at USD 800.00, within the range.
        USD 800.00 already includes the premium.

      D3  2025-02-02  Hale  Painted pine box
        Left out: it sold after the valuation date.
      """)
  })
}

test "the valuation date is given even if there's no range" with scenarios {
  with_tool(() => {
    write_sales("a,2026-01-02,A,sold,5,USD,total,,")
    run = run_command("sales.csv -c USD --as-of 2026-01-02 --as-of 2026-01-01")
    expect run.exit_code == 1
    expect run.stdout.contains("Counted:     0 of 1 record\nAs of:       2026-01-01\n\n")
  })
}
