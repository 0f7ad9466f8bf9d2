# Notes

## Rules that must always hold
1. Every price in my range includes the buyer's premium exactly once.
2. A withdrawn lot never affects my range, whatever figure it lists.
3. A piece counts at most once, and only at its latest sale, however its records are connected.
   With a valuation date, that's its latest sale on or before that date.
4. Every price is in my currency, at one of my own rates from the time of the sale. No rate or
   premium is ever guessed.
5. Without an index, the range never goes beyond what buyers really paid for the pieces that count.
   With one, its ends are always adjusted prices of counted sales.
6. Every record is in the report, with what was done with it and why.
7. Whenever only the ids decide which sale of a piece is the latest, a caution tells me.
8. A caution never changes the range.
9. No counted price is 0.00.
10. No price, rate, premium or level dated after the valuation date affects my range.
11. With an index, every counted price is adjusted exactly once, by my own levels. No level is
    guessed.
12. An excluded sale's price never affects my range, and the sale is in the report, with my reason.
13. A file gives the same report whichever of the four separators I save it with, unless rule 14
    refuses it, or several separators give its header all its columns. Then their order decides:
    comma, semicolon, tab, bar. So `date;level;Source, date, level` is split at its commas.
14. A quoted cell or heading may have line breaks. But if it also has a row's worth of separators,
    mostly with no space after them, it's a mistake, since stray quotes have probably hidden a row
    in it. In the header, that's reported ahead of a missing column.

## Other rules
These are the ones that neither SPEC.md nor README.md gives.

### Mistakes and options
- The first mistake in a file stops the run, with its line, and no range is printed. A set of tiers
  with none at 0, and a shared remark or ids that run together in `earlier`, are only found once the
  rest of the file has been read. A row that's dated after the valuation date is checked too.
  Mistakes in `--exclude` are looked for after those in the files.
- If no separator gives the header all its columns, the mistake is found with the one that gives it
  the most.
- If `--currency`, `--max-rate-age`, `--as-of` or `--max-index-age` is given twice, only the last is
  used. `--max-index-age` does nothing without `--index`.

### Cells
- Text is printed as it was spelled, but is matched as it reads:
  - Ids, houses, headings, descriptions and statuses match in any case.
  - In all but statuses, invisible characters and the style of an apostrophe or a dash don't matter.
    The apostrophes are `'`, `‘`, `’`, `ʼ`, `´`, the backtick, U+201B, U+2032 and U+FF07. The dashes
    are `-`, U+2010 to U+2015, U+2212 and U+FF0D.
  - Only descriptions ignore accents, punctuation and the order of words. Whether their letters are
    composed doesn't matter either.
  - The Turkish `İ` and `ı` pass for `i` in descriptions only. So `İznik tile` and `Iznik tile` are
    described alike, but `ALİF ART` and `Alif Art` are two houses.
- `passed` and `bought in` mean `unsold`. An unsold lot is treated as a withdrawn one is.
- A decimal mark is always a point, whatever the separator. Amounts have at most two decimal places,
  in every currency. Percentages have four, and rates and index levels 12.
- A sale's price of 0 is a mistake, since databases use it for a price that they don't know.
- A blank `above` is 0.
- A premium below 1% needs a `%`, since 0.25 may be a spreadsheet's way of saving 25%.
- A placeholder in `earlier`, such as `n/a` or `-`, is a mistake, since as an id it would join
  unrelated records. So is anything that two records have there, such as `0` or `not known`, unless
  it's a record's id or is numbered, as `12`, `A12` and `A0` are.

### Prices
- The premium is worked out in the sale's currency and rounded to the cent, and then the total is
  converted and rounded again. A half rounds up, there and when a price is adjusted.
- Rates aren't combined through a third currency. If a day has a rate in each direction, the one
  from the sale's currency is used. Two different rates for one day and direction are a mistake.
- The index's gaps are looked for after all the others, so a sale that lacks both a rate and a level
  is left out for the rate.
- Tax and other charges aren't added, and prices are only adjusted for inflation by `--index`.

### Which sale counts
- Dates decide which sale is latest, even against a reference. Of the sales on a piece's last day,
  the contenders are those that no other's references lead to. If a circle leaves none, they all
  are, even one that the circle only leads to. The contender whose id sorts last is the latest. Two
  or more are a tie, and its caution lists them, priced or not, in the file's order.
- A lot that was withdrawn, unsold or sold after the valuation date may connect two sales, since
  otherwise one piece would count twice. So it does if the lot itself refers to both. Its
  description can make its piece a suspected resale, but only if the piece also sold by that date.
- An excluded sale is still a sale of its piece: it connects records, ties, replaces earlier sales
  and can be a suspected resale. If a later sale replaces it, it's still shown and listed as
  excluded, by rule 12, and its entry doesn't name the later sale. Every record in `--exclude` needs
  a reason and can't be named twice, even if naming it changes nothing. An id that's only in
  `earlier` is no record's.
- Sale dates aren't compared with today's, so the same files always give the same report.

### Cautions
- A reference to a missing id, to the record itself or to a later sale gets a caution, and doesn't
  by itself stop the run. The cautions about references take no notice of the valuation date.
- The caution about a missing id that joins records lists each of them once, sold or not, in the
  file's order, and spells the id as it first appears.
- Cautions come in this order: the range, gaps, suspected resales, each doubtful reference, missing
  ids that join records, as those ids first appear, ties, by each one's first tied sale, the
  sales after the valuation date, and the excluded sales, both in the file's order.
