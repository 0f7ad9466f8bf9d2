// The cautions about references, suspected resales and ties.
import server/scenarios { run_command, write_file }
import ../main { reported, with_tool, write_sales }

test "a caution says that a missing id has joined records" with scenarios {
  with_tool(() => {
    write_sales("""
      A1,2020-01-01,Hale,sold,100,USD,total,-1,Oak chest
      A2,2021-01-01,Hale,sold,200,USD,total,-1,Elm chest
      A3,2022-01-01,Hale,sold,900,USD,total,-1,Pine chest
      """)
    expect run_command("sales.csv --currency USD") == reported("""
      Value range: USD 900.00 to 900.00, with buyer's premium
      Median:      USD 900.00
      Counted:     1 of 3 records
      Method:      from the lowest price to the highest

      Cautions
        - Fewer than five sales were counted, so the range is only a rough guide.
        - A1 refers to -1, which isn't in the file. Check its spelling.
        - A2 refers to -1, which isn't in the file. Check its spelling.
        - A3 refers to -1, which isn't in the file. Check its spelling.
        - A1, A2, A3 are treated as one piece, since each refers to -1, which isn't in the file.

      A1  2020-01-01  Hale  Oak chest
        Left out: the same piece's latest sale is A3, on 2022-01-01.
        USD 100.00 already includes the premium.

      A2  2021-01-01  Hale  Elm chest
        Left out: the same piece's latest sale is A3, on 2022-01-01.
        USD 200.00 already includes the premium.

      A3  2022-01-01  Hale  Pine chest
        Counted at USD 900.00, within the range.
        USD 900.00 already includes the premium.
      """)
  })
}

test "doubtful references get cautions, and a Turkish i passes only in a description"
    with scenarios {
  with_tool(() => {
    write_sales("""
      A1,2024-01-10,Hale,sold,700.00,USD,total,A2,Blue dish
      A2,2025-01-10,Hale,sold,900.00,USD,total,,Blue plate
      B1,2025-02-10,Alif Art,sold,800.00,USD,hammer,B1,İznik tile
      C1,2025-03-10,Hale,sold,1100.00,USD,total,,Iznik tile
      D1,2025-04-10,ALİF ART,sold,800.00,USD,hammer,,Red bowl
      """)
    write_file("premiums.csv", "house,currency,since,above,percent\nAlif Art,USD,,0.00,25")
    run = run_command("sales.csv --currency USD --premiums premiums.csv")
    expect run == reported("""
      Value range: USD 900.00 to 1,100.00, with buyer's premium
      Median:      USD 1,000.00
      Counted:     3 of 5 records
      Method:      from the lowest price to the highest

      Cautions
        - Fewer than five sales were counted, so the range is only a rough guide.
        - Left out for want of a price, premium or rate: D1.
        - Possible resale: B1, C1 are described alike, but no reference links them, so they're treated as different pieces.
        - A1 calls A2 earlier, but it's dated later. The dates decide.
        - B1 refers to itself.

      A1  2024-01-10  Hale  Blue dish
        Left out: the same piece's latest sale is A2, on 2025-01-10.
        USD 700.00 already includes the premium.

      A2  2025-01-10  Hale  Blue plate
        Counted at USD 900.00, within the range.
        USD 900.00 already includes the premium.

      B1  2025-02-10  Alif Art  İznik tile
        Counted at USD 1,000.00, within the range.
        USD 800.00 hammer + 200.00 premium = USD 1,000.00
        The premium is 25% of 800.00.

      C1  2025-03-10  Hale  Iznik tile
        Counted at USD 1,100.00, within the range.
        USD 1,100.00 already includes the premium.

      D1  2025-04-10  ALİF ART  Red bowl
        Left out: there's no USD premium for this house on this date.
      """)
  })
}

test "pasted text that reads the same matches, and is printed as it came" with scenarios {
  with_tool(() => {
    write_sales("""
      A-1,2025-01-10,Ashby\u{ff07}s,sold,7200.00,USD,hammer,,Dish
      A-2,2026-01-11,Ashby\u{2032}s,sold,8000.00,USD,hammer,A\u{ff0d}1,Plate
      B1,2025-02-10,Ashby\u{201b}s,sold,8800.00,USD,hammer,,Hartley bowl
      B2,2026-02-11,Corwin,sold,12000.00,USD,total,,Hartley bowl\u{200b}
      C1,2025-03-10,Corwin,sold,13000.00,USD,total,,\u{bc31}\u{c790}
      C2,2026-03-11,Corwin,sold,14000.00,USD,total,,\u{1107}\u{1162}\u{11a8}\u{110c}\u{1161}
      """)
    write_file("premiums.csv", "house,currency,since,above,percent\nAshby's,USD,,0.00,25\n")
    expect run_command("sales.csv --currency USD --premiums premiums.csv") == reported("""
      Value range: USD 11,000.00 to 13,000.00, with buyer's premium
      Median:      USD 12,000.00
      Counted:     5 of 6 records
      Method:      the middle prices, passing over the lowest and the highest

      Cautions
        - Possible resale: B1, B2 are described alike, but no reference links them, so they're treated as different pieces.
        - Possible resale: C1, C2 are described alike, but no reference links them, so they're treated as different pieces.

      A-1  2025-01-10  Ashby\u{ff07}s  Dish
        Left out: the same piece's latest sale is A-2, on 2026-01-11.
        USD 7,200.00 hammer + 1,800.00 premium = USD 9,000.00
        The premium is 25% of 7,200.00.

      A-2  2026-01-11  Ashby\u{2032}s  Plate
        Counted at USD 10,000.00, below the range.
        USD 8,000.00 hammer + 2,000.00 premium = USD 10,000.00
        The premium is 25% of 8,000.00.

      B1  2025-02-10  Ashby\u{201b}s  Hartley bowl
        Counted at USD 11,000.00, within the range.
        USD 8,800.00 hammer + 2,200.00 premium = USD 11,000.00
        The premium is 25% of 8,800.00.

      B2  2026-02-11  Corwin  Hartley bowl\u{200b}
        Counted at USD 12,000.00, within the range.
        USD 12,000.00 already includes the premium.

      C1  2025-03-10  Corwin  \u{bc31}\u{c790}
        Counted at USD 13,000.00, within the range.
        USD 13,000.00 already includes the premium.

      C2  2026-03-11  Corwin  \u{1107}\u{1162}\u{11a8}\u{110c}\u{1161}
        Counted at USD 14,000.00, above the range.
        USD 14,000.00 already includes the premium.
      """)
  })
}

test "a caution says that only the ids chose the latest sale" with scenarios {
  with_tool(() => {
    write_sales("""
      9,2020-01-01,Hale,sold,100,USD,total,Ashby 12,Oak chest
      10,2020-01-01,Hale,sold,900,USD,total,ashby 12,Oak coffer
      12,2021-01-01,Hale,sold,150,USD,total,Varenne 7,Elm chest
      """)
    expect run_command("sales.csv --currency USD") == reported("""
      Value range: USD 100.00 to 150.00, with buyer's premium
      Median:      USD 125.00
      Counted:     2 of 3 records
      Method:      from the lowest price to the highest

      Cautions
        - Fewer than five sales were counted, so the range is only a rough guide.
        - 9 refers to Ashby 12, which isn't in the file. Check its spelling.
        - 10 refers to ashby 12, which isn't in the file. Check its spelling.
        - 12 refers to Varenne 7, which isn't in the file. Check its spelling.
        - 9, 10 are treated as one piece, since each refers to Ashby 12, which isn't in the file.
        - Same day: 9, 10 are sales of one piece on 2020-01-01, and the references don't say which was later. 9 is taken as the latest, by its id.

      9  2020-01-01  Hale  Oak chest
        Counted at USD 100.00, within the range.
        USD 100.00 already includes the premium.

      10  2020-01-01  Hale  Oak coffer
        Left out: the same piece's latest sale is 9, on 2020-01-01.
        USD 900.00 already includes the premium.

      12  2021-01-01  Hale  Elm chest
        Counted at USD 150.00, within the range.
        USD 150.00 already includes the premium.
      """)
  })
}

test "ties come in the file's order, and leave out what references settle" with scenarios {
  with_tool(() => {
    write_sales("""
      C2,2023-05-05,Hale,sold,600,USD,total,C1,Pine chest
      A1,2023-05-05,Hale,sold,500,USD,total,A2,Oak chest
      A2,2023-05-05,Hale,sold,400,USD,total,,Oak coffer
      B1,2023-05-05,Hale,sold,700,USD,total,B3,Elm chest
      B2,2023-05-05,Hale,sold,800,USD,total,B3,Elm coffer
      B3,2023-05-05,Hale,sold,300,USD,total,,Elm box
      C1,2023-05-05,Hale,sold,650,USD,total,C2,Pine coffer
      """)
    expect run_command("sales.csv --currency USD") == reported("""
      Value range: USD 500.00 to 800.00, with buyer's premium
      Median:      USD 600.00
      Counted:     3 of 7 records
      Method:      from the lowest price to the highest

      Cautions
        - Fewer than five sales were counted, so the range is only a rough guide.
        - Same day: C2, C1 are sales of one piece on 2023-05-05, and the references don't say which was later. C2 is taken as the latest, by its id.
        - Same day: B1, B2 are sales of one piece on 2023-05-05, and the references don't say which was later. B2 is taken as the latest, by its id.

      C2  2023-05-05  Hale  Pine chest
        Counted at USD 600.00, within the range.
        USD 600.00 already includes the premium.

      A1  2023-05-05  Hale  Oak chest
        Counted at USD 500.00, within the range.
        USD 500.00 already includes the premium.

      A2  2023-05-05  Hale  Oak coffer
        Left out: the same piece's latest sale is A1, on 2023-05-05.
        USD 400.00 already includes the premium.

      B1  2023-05-05  Hale  Elm chest
        Left out: the same piece's latest sale is B2, on 2023-05-05.
        USD 700.00 already includes the premium.

      B2  2023-05-05  Hale  Elm coffer
        Counted at USD 800.00, within the range.
        USD 800.00 already includes the premium.

      B3  2023-05-05  Hale  Elm box
        Left out: the same piece's latest sale is B2, on 2023-05-05.
        USD 300.00 already includes the premium.

      C1  2023-05-05  Hale  Pine coffer
        Left out: the same piece's latest sale is C2, on 2023-05-05.
        USD 650.00 already includes the premium.
      """)
  })
}
