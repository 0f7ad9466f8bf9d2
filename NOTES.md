# Notes

## Open questions
- **Should ids of several words be looked for in an entry?** Each word is matched by itself, so
  `Ashby 12 & Ashby 13` only gets the caution about spelling, even if both records are in the file.
- **Should a sale that a circle leads to be tied with the circle?** If A and B call each other
  earlier, and A also calls Z earlier, all on one day, all three are tied, and Z is taken by its id,
  with the caution. Leaving Z out of the tie would change which sale counts.

## Rules that must always hold
1. Every price in my range includes the buyer's premium exactly once.
2. A withdrawn lot never affects my range, whatever figure it lists.
3. A piece counts at most once, and only at its latest sale, however its records are connected.
4. Every price is in my currency, at one of my own rates from the time of the sale. No rate or
   premium is ever guessed.
5. The range never goes beyond what buyers really paid for the pieces that count.
6. Every record is in the report, with what was done with it and why.
7. Whenever only the ids decide which sale of a piece is the latest, a caution tells me.
8. A caution never changes the range.
9. No counted price is 0.00.

## Other rules
- The first mistake in a file stops the run, with its line, and no range is printed. A set of tiers
  with none at 0, and a shared remark or ids that run together in `earlier`, are only found once the
  rest of the file has been read.
- Ids, houses, statuses and headings match in any case. In ids, houses and headings, invisible
  characters and the style of an apostrophe or a dash don't matter either, but accents do. Two
  records can't share an id.
- `passed` and `bought in` mean `unsold`. An unsold lot is treated as a withdrawn one is.
- Cells may be separated by semicolons, tabs or bars, but a decimal mark is always a point.
- A quoted cell may have line breaks. But if it also has a row's worth of separators, mostly with no
  space after them, it's a mistake, since stray quotes have probably hidden a row in it.
- Amounts have at most two decimal places, in every currency. Percentages have four, and rates 12.
- The premium is worked out in the sale's currency and rounded to the cent, and then the total is
  converted and rounded again. A half rounds up.
- Rates aren't combined through a third currency. If a day has a rate in each direction, the one
  from the sale's currency is used. Two different rates for one day and direction are a mistake.
- A sale's price of 0 is a mistake, since databases use it for a price that they don't know.
- A blank `above` is 0.
- A premium below 1% needs a `%`, since 0.25 may be a spreadsheet's way of saving 25%.
- A placeholder in `earlier`, such as `n/a` or `-`, is a mistake, since as an id it would join
  unrelated records. So is anything that two records have there, such as `0` or `not known`, unless
  it's a record's id or is numbered, as `12`, `A12` and `A0` are.
- Dates decide which sale is latest, even against a reference. Among the sales on a piece's last
  day, one that no other's references lead to comes later, and after that the id that sorts last.
- The sales on that day that no other's references lead to are tied. If a circle leaves none, all of
  the piece's sales on that day are. Two or more get a caution, priced or not, in the file's order.
- A withdrawn lot may connect two sales, since otherwise one piece would count twice. So it does if
  the lot itself refers to both, and a chain through it can also say which of two sales on one day
  came later. Nothing else about the lot matters.
- A reference to a missing id, to the record itself or to a later sale gets a caution, and doesn't
  by itself stop the run.
- The caution about a missing id that joins records lists each of them once, sold or not, in the
  file's order, and spells the id as it first appears.
- Cautions come in this order: the range, gaps, suspected resales, each doubtful reference, missing
  ids that join records, as those ids first appear, and ties, by each one's first tied sale.
- Tax and other charges aren't added, and prices aren't adjusted for inflation.
- If `--currency` or `--max-rate-age` is given twice, only the last is used.
- Sale dates aren't compared with today's, so the same files always give the same report.
