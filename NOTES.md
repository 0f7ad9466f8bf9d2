# Notes

## Open questions
- Should `İ` and `ı` be letters of their own in descriptions too? They're so in ids and houses. But
  accents don't matter in a description, so `İznik tile` and `Iznik tile` get a caution.
- Should rule 15 outrank the order of the separators? They clash only if one heading lists all the
  required columns, as in `date;level;Source, date, level`. Today the comma is taken, so that file
  is refused, though it's read when it's saved with commas.

## Rules that must always hold
1. Every price in my range includes the buyer's premium exactly once.
2. A withdrawn lot never affects my range, whatever figure it lists.
3. A piece counts at most once, and only at its latest sale, however its records are connected.
   With a valuation date, that's its latest sale on or before that date.
4. Every price is in my currency, at one of my own rates from the time of the sale. No rate or
   premium is ever guessed.
5. Without an index, the range never goes beyond what buyers really paid for the pieces that count.
   With one, its ends are always adjusted prices of counted sales.
6. Every record is in the report, with what was done with it and why.
7. Whenever only the ids decide which sale of a piece is the latest, a caution tells me.
8. A caution never changes the range.
9. No counted price is 0.00.
10. No price, rate, premium or level dated after the valuation date affects my range.
11. With an index, every counted price is adjusted exactly once, by my own levels. No level is
    guessed.
12. Without `--as-of` and `--index`, no sale is left out for its date, no price is adjusted, and the
    report mentions neither.
13. An excluded sale's price never affects my range.
14. Every excluded sale is in the report, with my reason.
15. A file gives the same report whichever of the four separators I save it with, unless the rule
    for stray quotes refuses it.
16. Quotes that would be refused for hiding a row are refused in the header too.

## Other rules
- The first mistake in a file stops the run, with its line, and no range is printed. A set of tiers
  with none at 0, and a shared remark or ids that run together in `earlier`, are only found once the
  rest of the file has been read. A row that's dated after the valuation date is checked too.
- Ids, houses, statuses and headings match in any case. In ids, houses and headings, invisible
  characters and the style of an apostrophe or a dash don't matter either, but accents do. Two
  records can't share an id.
- The apostrophes are `'`, `‘`, `’`, `ʼ`, `´`, the backtick, U+201B, U+2032 and U+FF07. The dashes
  are `-`, U+2010 to U+2015, U+2212 and U+FF0D.
- The Turkish `İ` and `ı` are letters of their own, so `ALİF ART` and `Alif Art` are two houses.
- When descriptions are compared, case, accents, punctuation, the order of words, invisible
  characters and whether letters are composed don't matter. Only there do `İ` and `ı` pass for `i`.
  Text is printed as it was spelled.
- `passed` and `bought in` mean `unsold`. An unsold lot is treated as a withdrawn one is.
- A decimal mark is always a point, whatever the separator.
- If no separator gives the header all its columns, the mistake is found with the one that gives it
  the most.
- A quoted cell or heading may have line breaks. But if it also has a row's worth of separators,
  mostly with no space after them, it's a mistake, since stray quotes have probably hidden a row in
  it. In the header, that's reported ahead of a missing column.
- Amounts have at most two decimal places, in every currency. Percentages have four, and rates and
  index levels 12.
- The premium is worked out in the sale's currency and rounded to the cent, and then the total is
  converted and rounded again. With an index, that's adjusted and rounded once more. A half rounds
  up.
- The index's gaps are looked for after all the others, so a sale that lacks both a rate and a level
  is left out for the rate.
- Rates aren't combined through a third currency. If a day has a rate in each direction, the one
  from the sale's currency is used. Two different rates for one day and direction are a mistake.
- A sale's price of 0 is a mistake, since databases use it for a price that they don't know.
- A blank `above` is 0.
- A premium below 1% needs a `%`, since 0.25 may be a spreadsheet's way of saving 25%.
- A placeholder in `earlier`, such as `n/a` or `-`, is a mistake, since as an id it would join
  unrelated records. So is anything that two records have there, such as `0` or `not known`, unless
  it's a record's id or is numbered, as `12`, `A12` and `A0` are.
- Ids of several words aren't looked for in an entry in `earlier`. Each word is matched by itself.
- Dates decide which sale is latest, even against a reference. Among the sales on a piece's last
  day, one that no other's references lead to comes later, and after that the id that sorts last.
- The sales on that day that no other's references lead to are tied. If a circle leaves none, all of
  the piece's sales on that day are, even one that the circle only leads to. Two or more get a
  caution, priced or not, in the file's order.
- A withdrawn lot may connect two sales, since otherwise one piece would count twice. So it does if
  the lot itself refers to both, and a chain through it can also say which of two sales on one day
  came later. Nothing else about the lot matters.
- A sale after the valuation date connects records as a withdrawn lot does, and never ties. Its
  description, like a withdrawn lot's, can make its piece a suspected resale, but only if the piece
  also sold by that date. The cautions about references take no notice of the valuation date.
- Only the sale that I name is excluded, and not its whole piece.
- An excluded sale is still a sale of its piece: it connects records, ties, replaces earlier sales
  and can be a suspected resale. So if it's the latest, no other stands in for it, by rule 3.
- An excluded sale that a later one replaces is shown and listed as excluded, with my reason, by
  rule 14. Its entry then doesn't name the later sale.
- Naming a withdrawn or unsold lot, or a sale after the valuation date, in `--exclude` excludes
  nothing, but it still needs a reason, and can't be named twice. An id that's only in `earlier` is
  no record's. Mistakes in `--exclude` are looked for after those in the files.
- A reference to a missing id, to the record itself or to a later sale gets a caution, and doesn't
  by itself stop the run.
- The caution about a missing id that joins records lists each of them once, sold or not, in the
  file's order, and spells the id as it first appears.
- Cautions come in this order: the range, gaps, suspected resales, each doubtful reference, missing
  ids that join records, as those ids first appear, ties, by each one's first tied sale, the
  sales after the valuation date, and the excluded sales, both in the file's order.
- Tax and other charges aren't added, and prices are only adjusted for inflation by `--index`.
- If `--currency`, `--max-rate-age`, `--as-of` or `--max-index-age` is given twice, only the last is
  used. `--max-index-age` does nothing without `--index`.
- Sale dates aren't compared with today's, so the same files always give the same report.
