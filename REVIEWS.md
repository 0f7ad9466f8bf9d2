# Reviews

## 2027-01-06, at 23d8d43

### What was tried
- 4,000 generated sets of files went through the built program, with every separator, awkward free
  text, chains, ties, tiers, rates, a valuation date, an index and exclusions. The ranges, medians,
  counts, reasons and exit codes were compared with a separate model. No figure was wrong, but 9
  valid sets were refused, which led to bug 1.
- By hand: the edges of amounts, dates and percentages; odd ids and entries in `earlier`; stray
  quotes; files that were empty, cut short, doubled or not UTF-8; pipes and a full disk; and
  `--exclude` with odd ids and reasons, and with ties, resales and an index.
- 200,000 records as a ring, a chain, a star and pairs, and with 300 sets of tiers; 1,500 records
  that each name all before them; and a 16 MB description. None took over 3 s or 330 MB.

### Bugs
Each is run as `comps sales.csv -c USD`.

**1. A valid file is refused if a description has several lines with punctuation in them.**

    id;date;house;status;price;currency;basis;earlier;description
    A1;2026-01-10;Ashby;sold;9000;USD;total;;"Walnut bureau, English
    Restored, later feet"
    A2;2026-01-11;Ashby;sold;10000;USD;total;;"Oak bureau, Welsh
    Hartley Hall, Kent"

- Right: `USD 9,000.00 to 10,000.00`, from 2 of 2 records. NOTES.md allows semicolons, and line
  breaks in a quoted cell, and a spreadsheet saves pasted catalog text just like this.
- Seen: exit code 2 and `line 1: the header has no column named "id"`. That's untrue, and gives the
  user nothing to mend.
- The same happens with tabs or bars, and in a comma-separated file whose two descriptions are
  `"Walnut bureau; English⏎Restored; later feet"` and `"Oak bureau; Welsh⏎Split top; later handles"`.
- One such description can be enough. In a semicolon-separated file, five rows like `Bureau, oak`
  and then `"Bureau, walnut⏎English, c. 1720⏎Restored, later feet"` are refused. With spaces for the
  line breaks, all six count.

**2. An invisible character in a description hides a suspected resale.** `<U+200B>` stands for a
zero-width space, as may come with text that's pasted from a page.

    id,date,house,status,price,currency,basis,earlier,description
    A1,2025-01-10,Ashby,sold,9000,USD,total,,Hartley walnut bureau
    A2,2026-01-11,Ashby,sold,10000,USD,total,,Hartley walnut bureau<U+200B>

- Right: the caution `Possible resale: A1, A2 are described alike, …`. README.md promises it when
  descriptions have the same words, and these look the same in the file and in the report.
- Seen: both count, with no such caution. The same goes for U+2060 and U+FEFF. The caution does come
  with a soft hyphen or a direction mark.

**3. A stray quote in the header can drop a record with no warning.** This needs two slips, so it
should be rare.

    id,date,house,status,price,currency,basis,earlier,description,"width
    A1,2025-01-10,Ashby,sold,9000,USD,total,,Oak chest,36"
    A2,2026-01-11,Ashby,sold,10000,USD,total,,Elm chest,

- Right: a mistake, with exit code 2. NOTES.md says so of a quoted cell with a line break and a
  row's worth of separators, and its rule 6 has every record in the report.
- Seen: exit code 0, `USD 10,000.00 to 10,000.00` and `1 of 1 record`. A1 is nowhere in the report.

### For the owner to decide
README.md, NOTES.md or the ticket allows each of these, but each could hurt a user. All were seen.
- **Ditto marks can hide a row if a space follows most commas.** With the rows
  `A2, 2026-01-11, H, sold, 200, USD, total,,"` and `A3, 2026-01-12, H, sold, 900, USD, total,,"`,
  A3 becomes A2's description. It doesn't count, and there's no caution.
- **Excluding an earlier sale leaves its piece in the range.** If A2 is a resale of A1,
  `--exclude "A1, copy"` still counts A2, and no caution says that they're one piece. This is the
  open question in NOTES.md. Naming a withdrawn lot of the piece leaves no trace at all.
- **Excluding a duplicate row can lose the sale.** If B repeats A's sale and refers to it,
  `--exclude "B, duplicate of A"` leaves neither to count.
- **Two ids in one `--exclude` exclude only the first.** `"A1, A2, much restored"` takes
  `A2, much restored` for A1's reason, and A2 counts.
- **A slip in `earlier` counts a piece twice,** as with `A1.`, `#A1`, `see A1` or `A1|A2`. The only
  caution is that the id isn't in the file.
- **A remark with a number in `earlier` joins unrelated sales.** Of two with `Christies 2019`, only
  one counts. A caution does say so.
- **A mistyped year counts.** Without `--as-of`, a lone sale dated 2062 or 0026 gets no caution
  about its date.
- **A rate that's entered upside down is used.** With `GBP,USD,1.3` on one day and `USD,GBP,1.3` on
  the next, GBP 100.00 becomes USD 76.92, with no caution.
