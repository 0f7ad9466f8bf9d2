# Reviews

## 2027-01-06, at 23d8d43

### What was tried
- 4,000 generated sets of files went through the built program, with every separator, awkward free
  text, chains, ties, tiers, rates, a valuation date, an index and exclusions. The ranges, medians,
  counts, reasons and exit codes were compared with a separate model. No figure was wrong, but 9
  valid sets were refused, which led to bug 1.
- By hand: the edges of amounts, dates and percentages; odd ids and entries in `earlier`; stray
  quotes; files that were empty, cut short, doubled or not UTF-8; pipes and a full disk; and
  `--exclude` with odd ids and reasons, and with ties, resales and an index.
- 200,000 records as a ring, a chain, a star and pairs, and with 300 sets of tiers; 1,500 records
  that each name all before them; and a 16 MB description. None took over 3 s or 330 MB.

### Bugs
Each is run as `comps sales.csv -c USD`.

**1. A valid file is refused if a description has several lines with punctuation in them.**

    id;date;house;status;price;currency;basis;earlier;description
    A1;2026-01-10;Ashby;sold;9000;USD;total;;"Walnut bureau, English
    Restored, later feet"
    A2;2026-01-11;Ashby;sold;10000;USD;total;;"Oak bureau, Welsh
    Hartley Hall, Kent"

- Right: `USD 9,000.00 to 10,000.00`, from 2 of 2 records. NOTES.md allows semicolons, and line
  breaks in a quoted cell, and a spreadsheet saves pasted catalog text just like this.
- Seen: exit code 2 and `line 1: the header has no column named "id"`. That's untrue, and gives the
  user nothing to mend.
- The same happens with tabs or bars, and in a comma-separated file whose two descriptions are
  `"Walnut bureau; English⏎Restored; later feet"` and `"Oak bureau; Welsh⏎Split top; later handles"`.
- One such description can be enough. In a semicolon-separated file, five rows like `Bureau, oak`
  and then `"Bureau, walnut⏎English, c. 1720⏎Restored, later feet"` are refused. With spaces for the
  line breaks, all six count.

**2. An invisible character in a description hides a suspected resale.** `<U+200B>` stands for a
zero-width space, as may come with text that's pasted from a page.

    id,date,house,status,price,currency,basis,earlier,description
    A1,2025-01-10,Ashby,sold,9000,USD,total,,Hartley walnut bureau
    A2,2026-01-11,Ashby,sold,10000,USD,total,,Hartley walnut bureau<U+200B>

- Right: the caution `Possible resale: A1, A2 are described alike, …`. README.md promises it when
  descriptions have the same words, and these look the same in the file and in the report.
- Seen: both count, with no such caution. The same goes for U+2060 and U+FEFF. The caution does come
  with a soft hyphen or a direction mark.

**3. A stray quote in the header can drop a record with no warning.** This needs two slips, so it
should be rare.

    id,date,house,status,price,currency,basis,earlier,description,"width
    A1,2025-01-10,Ashby,sold,9000,USD,total,,Oak chest,36"
    A2,2026-01-11,Ashby,sold,10000,USD,total,,Elm chest,

- Right: a mistake, with exit code 2. NOTES.md says so of a quoted cell with a line break and a
  row's worth of separators, and its rule 6 has every record in the report.
- Seen: exit code 0, `USD 10,000.00 to 10,000.00` and `1 of 1 record`. A1 is nowhere in the report.

### For the owner to decide
README.md, NOTES.md or the ticket allows each of these, but each could hurt a user. All were seen.
- **Ditto marks can hide a row if a space follows most commas.** With the rows
  `A2, 2026-01-11, H, sold, 200, USD, total,,"` and `A3, 2026-01-12, H, sold, 900, USD, total,,"`,
  A3 becomes A2's description. It doesn't count, and there's no caution.
- **Excluding an earlier sale leaves its piece in the range.** If A2 is a resale of A1,
  `--exclude "A1, copy"` still counts A2, and no caution says that they're one piece. This is the
  open question in NOTES.md. Naming a withdrawn lot of the piece leaves no trace at all.
- **Excluding a duplicate row can lose the sale.** If B repeats A's sale and refers to it,
  `--exclude "B, duplicate of A"` leaves neither to count.
- **Two ids in one `--exclude` exclude only the first.** `"A1, A2, much restored"` takes
  `A2, much restored` for A1's reason, and A2 counts.
- **A slip in `earlier` counts a piece twice,** as with `A1.`, `#A1`, `see A1` or `A1|A2`. The only
  caution is that the id isn't in the file.
- **A remark with a number in `earlier` joins unrelated sales.** Of two with `Christies 2019`, only
  one counts. A caution does say so.
- **A mistyped year counts.** Without `--as-of`, a lone sale dated 2062 or 0026 gets no caution
  about its date.
- **A rate that's entered upside down is used.** With `GBP,USD,1.3` on one day and `USD,GBP,1.3` on
  the next, GBP 100.00 becomes USD 76.92, with no caution.

## 2027-01-06, a second review, at 32ed4d0
The code hasn't changed since the review above, so its bugs and questions are still open.

### What was tried
- 6,000 generated sets of sales, premiums, rates and index files, each saved in two ways that should
  give one report. They varied the separator, the order of columns, the quoting, byte-order marks,
  blank rows, and extra columns with awkward or wrapped headings. No report differed, but 53 sets
  were refused, which led to bug 6.
- Houses, ids and descriptions in other alphabets, in capitals, with ligatures, with composed and
  decomposed letters, and with other apostrophes and dashes.
- Empty and oddly spelled options; line numbers after a cell of several lines; a link, a folder and
  a file name with a comma; the report piped back in; a closed output; another locale and time zone.
- 200,000 records all described alike, chained through missing ids, with long Cyrillic descriptions,
  and with 50 tiers each. None took over 6 s. With 3,000 dated sets of tiers for one house they took
  16 s, which no appraiser is likely to meet.

### Bugs
All four are minor, and should be rare. Each is run as `comps sales.csv -c USD`, with the options
that are shown. The sales' header is `id,date,house,status,price,currency,basis,earlier,description`.

**4. Some houses and ids don't match, though they differ only in case or in the style of an
apostrophe or a dash.** With `--premiums premiums.csv`, whose one tier is `Alif Art,USD,,0,25`:

    A1,2026-01-10,Alif Art,sold,9000,USD,hammer,,Dish
    A2,2026-01-11,ALİF ART,sold,20000,USD,hammer,,Tile

- Right: `USD 11,250.00 to 25,000.00`, from 2 of 2 records. NOTES.md says that houses match in any
  case, and `İ` is the Turkish capital of `i`. It also says that accents matter, but no Turkish
  reader would take this for one.
- Seen: `USD 11,250.00 to 11,250.00`. A2 is listed as a gap, since `there's no USD premium for this
  house on this date`. The same goes for `Aslı Mezat` and `ASLI MEZAT`.
- NOTES.md says that the style of an apostrophe or a dash doesn't matter. But `Ashby's` doesn't
  match with `＇` (U+FF07), `‛` (U+201B) or `′` (U+2032), nor does a hyphen match `－` (U+FF0D), as
  typed on a Chinese or Japanese keyboard.
- In an id, this counts a piece twice. Here only A-2 should count, but the range is
  `USD 9,000.00 to 20,000.00`, with the caution `A-2 refers to A－1, which isn't in the file`:

      A-1,2025-01-10,H,sold,9000,USD,total,,Dish
      A-2,2026-01-11,H,sold,20000,USD,total,A－1,Plate

**5. A suspected resale is missed if a Korean or Japanese description is encoded in two ways.** A2
has the same word, `백자`, in decomposed form, as may come with text that's copied from a file's name.

    A1,2025-01-10,H,sold,9000,USD,total,,<U+BC31><U+C790>
    A2,2026-01-11,H,sold,20000,USD,total,,<U+1107><U+1162><U+11A8><U+110C><U+1161>

- Right: the caution `Possible resale: A1, A2 are described alike, …`. README.md promises it when
  descriptions have the same words, and these look the same.
- Seen: both count, with no such caution. The same goes for `つぼ`. The caution does come for
  `Sèvres vase` in its two forms. Unlike in bug 2, no character is invisible.

**6. A valid file is refused for punctuation in the heading of a column that should be ignored.**
Unlike in bug 1, no cell needs a line break. With `--as-of 2026-02-01 --index index.csv`, and any
sales:

    date;level;Source, title, page, note
    2025-01-01;100;ONS, CPI
    2026-01-01;110;ONS, CPI

- Right: a report at index level 110. README.md says that other columns are ignored, and NOTES.md
  allows semicolons.
- Seen: exit code 2 and `line 1: the header has no column named "date"`, which is untrue. So it is
  for `date,level,h;w;d` with the row `2026-01-01,100,bank; noon fix`.
- Of the 53 sets that were refused, 50 were for the index. The others were for rates or premiums
  with a wrapped heading such as `"Source⏎(name, page)"`, and were blamed on a quote that's in order.

**7. A level of 9,223,373 or more is refused, for a reason that's untrue.** An index of average
prices in won or yen could have one. With `--as-of 2026-02-01 --index index.csv`, and any sales:

    date,level
    2025-01-01,9000000
    2026-01-01,10000000

- Right: a report at index level 10000000, since README.md and NOTES.md limit only the decimal
  places. Failing that, a message that says that the level is too large.
- Seen: exit code 2 and `line 3: level is "10000000", but should be a number such as 1.2745, above 0
  and with at most 12 places`. It's all of those. A level of 9223372 is accepted.

### For the owner to decide
README.md or NOTES.md allows each of these, but each could hurt a user. All were seen.
- **A date that's written only on a set's first tier gives a wrong premium, with no caution.** With
  the tiers `Ashby,USD,,0,25`, `Ashby,USD,2025-01-01,0,26` and `Ashby,USD,,10000,20`, the last joins
  the oldest set. A bid of 100,000 in 2026 then counts at 126,000.00, where 120,600.00 was meant.
- **An index that's cut short in its last level is used.** If `2026-01-01,110` ends at `11`, a sale
  of 9,000 at level 100 counts at 990.00. The level is shown, but no caution points to the fall.
- **Undated tiers apply to a sale of any age.** Today's 25%, entered with a blank `since`, is added
  to a hammer price of 1961. Rates and levels have a limit on their age, and premiums have none.
- **One sale that's gathered from two sources counts twice.** With the same house, date and price,
  `Lot 12: Walnut bureau` and `Walnut bureau` get no caution, since their words differ.
- **Some slips that can't be seen get a message that doesn't help.** A row of empty cells above the
  header gives `the header has no column named "id"`, though such rows are skipped below it. A
  zero-width space after a status gives `status is "sold", but should be sold, withdrawn or unsold`.
