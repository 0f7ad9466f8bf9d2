# Comparable Sale Adjuster

`comps` is a terminal command that helps an appraiser to value an antique. You give it your
comparables, which are auction results for similar pieces. It prints a value range, and shows how it
treated every record, so that you can check each figure by hand.

Auction results can't be compared as they stand. The winning bid is called the *hammer* price. On
top of that, the buyer pays the auction house a fee, called the *buyer's premium*. It's a percentage
of the bid, often in tiers, such as 26% of the first 10,000 and 20% of the rest. Some recorded
prices include the premium and some don't, and they come in different currencies. So `comps`
restates each as the *total* that the buyer paid, in one currency. It leaves out the lots that
didn't sell, and counts a piece that sold several times only once, at its latest sale.

## Getting a range
List your comparables in a CSV file, with a row for each. Here are the header and three rows of
[example/sales.csv](example/sales.csv):

    id,date,house,status,price,currency,basis,earlier,description
    A2,2023-10-04,Maison Varenne,sold,9800,EUR,total,A1,Bureau en noyer
    A3,2026-03-12,Ashby's,sold,"12,000",GBP,hammer,A2,"George I walnut bureau, ex Hartley"
    B1,2025-11-20,Corwin & Hale,sold,14500,USD,total,,Walnut bureau with feather banding

A3 sold at Ashby's for a hammer price of 12,000 pounds, and it's the piece that sold earlier as A2.
B1 is another piece, and its price already includes the premium. Two more files hold each house's
[premiums](example/premiums.csv) and your [exchange rates](example/rates.csv).

From the project's top folder, build the command and ask it for a range in dollars:

    stet build -o tmp/comps
    tmp/comps example/sales.csv --currency USD --premiums example/premiums.csv --rates example/rates.csv

That prints [example/report.txt](example/report.txt), which includes:

    Value range: USD 12,800.00 to 19,500.00, with buyer's premium
    Median:      USD 15,125.00
    Counted:     6 of 11 records

    A3  2026-03-12  Ashby's  George I walnut bureau, ex Hartley
      Counted at USD 19,500.00, within the range.
      GBP 12,000.00 hammer + 3,000.00 premium = GBP 15,000.00
      The premium is 26% of 10,000.00 + 20% of 2,000.00.
      GBP 15,000.00 = USD 19,500.00, at 1.3 USD per GBP (2026-03-02)

Below the range, the report lists any *cautions*. Those are things to look at before you rely on the
range, such as a sale that was left out for want of a rate.

**Dates, rates and index levels are taken as you give them.** A mistyped year or an upside-down rate
gets no caution, so check them in the report.

The command exits with 0 if there's a range, 1 if no sale could be counted, 2 for a mistake in a
file or an option, and 3 if the report couldn't be written, or 141 if that's because a pipe was
closed.

## The files
Each is a UTF-8 CSV file whose header has all of the columns below, in any order. Other columns are
ignored. Write dates as `2026-03-31`, currencies as `GBP`, and amounts as `12500.50` or
`"12,500.50"`. Leave out `--premiums` or `--rates` if no sale needs them. Giving either more than
once is a mistake, so keep all your rates in one file, and all your premiums in another.

Cells are separated by commas, semicolons, tabs or bars. The separator is the first of those that
gives the header all of its columns, whatever the other headings and cells hold.

An amount can be at most 92233720368547758.07, and a rate or an index level at most
9223372.036854775807. Anything more is refused as too large.

The **sales** file has a row for each record.

| Column | What it holds |
|-|-|
| `id` | Your own name for the record, with no commas or semicolons. No two records can share one. |
| `date`, `house` | When and where it sold. |
| `status` | `sold`, `withdrawn` or `unsold`. Only a sale needs a date, a house or a price. |
| `price`, `currency` | The recorded price, or blank if it wasn't disclosed. |
| `basis` | `hammer` if the price lacks the premium, `total` if it includes it, or `unknown`. |
| `earlier` | The ids of earlier records of the same piece, separated by `;`, or blank. |
| `description` | Free text, or blank. |

The **premiums** file has a row for each tier of a house's premium.

| Column | What it holds |
|-|-|
| `house`, `currency` | Whose premium it is, and for sales in which currency. |
| `since` | The day on which this set of tiers replaced the one before, or blank for the oldest set. |
| `above`, `percent` | The percentage charged on the part of a bid from this amount up to the next tier. The first tier starts at 0. |

**Repeat the date on every tier of a dated set.** A tier with a blank `since` and an `above` over 0
is a mistake if the nearest row above it for the same house and currency has a date. Fill in its
`since`, or move it under the other undated tiers. Otherwise tiers may come in any order.

The **rates** file has a row for each exchange rate, such as `2026-03-02,GBP,USD,1.3`.

| Column | What it holds |
|-|-|
| `date`, `from`, `to`, `rate` | On that date, one `from` bought `rate` of `to`. It works in both directions. |

The **index** file is only needed to bring old prices up to date, as the next section shows. It has
a row for each level of a price index, in any order.

| Column | What it holds |
|-|-|
| `date`, `level` | The index's level on that date, written as a rate is, such as `112.5`. Two different levels for one date are a mistake. |

## Valuing as of a date
`--as-of DATE` sets the valuation date, and leaves out the sales after it. With it, `--index FILE`
brings each price up to that date by your price index, whose levels say how the market has risen or
fallen. **Use an index for prices in the range's currency,** since a price is adjusted after it's
been converted.

    tmp/comps example/sales.csv --currency USD --premiums example/premiums.csv --rates example/rates.csv \
      --as-of 2026-06-30 --index example/index.csv

That prints [example/indexed_report.txt](example/indexed_report.txt), which includes:

    Value range: USD 13,312.00 to 20,280.00, with buyer's premium
    Median:      USD 15,708.33
    Counted:     5 of 11 records
    As of:       2026-06-30, at index level 130 (2026-06-01)
    Unadjusted:  USD 12,800.00 to 19,500.00, median 14,500.00

    B1  2025-11-20  Corwin & Hale  Walnut bureau with feather banding
      Counted at USD 15,708.33, within the range.
      USD 14,500.00 already includes the premium.
      USD 14,500.00 x 130 / 120 = USD 15,708.33, from the index level of 2025-01-01

    H1  2026-10-01  Corwin & Hale  Burr walnut bureau, on bun feet
      Left out: it sold after the valuation date.

The adjusted prices are the ones that count, so the range may go beyond what buyers paid.
`Unadjusted` is drawn in the same way from the same sales' totals before adjusting. It's a mistake
to give `--index` twice, without `--as-of`, or with no usable level for the valuation date.

## Excluding a poor comparable
`--exclude "ID, REASON"` leaves a sale out of the range, and keeps it in the report with your
reason. Give it once for each sale. The id ends at the first comma.

    tmp/comps example/sales.csv --currency USD --premiums example/premiums.csv --rates example/rates.csv \
      --exclude "D1, much restored" --exclude "E1, royal provenance"

That prints [example/exclusions_report.txt](example/exclusions_report.txt), whose last caution is
`Left out at your request: D1, E1.`, and which includes:

    D1  2026-01-22  Corwin & Hale  Walnut bureau, much restored
      Left out at your request: much restored
      USD 3,100.00 hammer + 775.00 premium = USD 3,875.00
      The premium is 25% of 3,100.00.

**To leave out a piece that sold several times, name its latest sale** up to any valuation date. No
earlier one stands in for it. If you name only an earlier sale, the latest still counts.

Naming a withdrawn or unsold lot, or a sale after the valuation date, changes nothing. It's a
mistake if the id is no record's, if the reason is missing or blank, or if a record is named twice.

## How it decides
- **Rates.** A sale gets the newest rate dated on it or up to 31 days before. `--max-rate-age DAYS`
  changes that limit.
- **Later sales.** A sale after the valuation date never counts, ties or replaces a sale, but can
  still connect records. So a piece counts at its latest sale on or before that date. A caution
  lists the later sales.
- **The index.** A date's level is the newest dated on it or up to 366 days before.
  `--max-index-age DAYS` changes that limit, and nothing is interpolated. After the premium and the
  conversion, a total is multiplied by the valuation date's level, divided by the sale date's, and
  rounded once to the cent.
- **Gaps.** A sale that lacks a price, a known basis, a premium, a rate or, with an index, a level
  is left out, with the reason. So is one whose converted or adjusted total rounds to 0.00. If
  that's a piece's latest sale, an earlier one doesn't stand in for it.
- **Repeat sales.** Records are of one piece if any chain of references connects them, even through
  a withdrawn lot or an id that isn't in the file. Such an id needs a number in it, as in `Ashby 12`,
  to tell it from a remark such as `not known`, and a caution names the records that it joins.
- **Sales on one day.** If the references don't say which of a piece's sales on its last day was
  later, the id that sorts last as text, ignoring case, is taken, so `9` beats `10`. A caution says
  so.
- **Slips in `earlier`.** An entry such as `A1 A2` is a mistake if it's no record's id, but two or
  more of its words are the ids of different records. Spaces, `/`, `&` and `+` separate words. Other
  slips only get a caution and don't link the records meant, so a piece can still count twice. That
  goes for `see A1`, and for ids of several words, as in `Ashby 12 & Ashby 13`.
- **Suspected resales.** Unlinked pieces whose descriptions have the same words both count, with a
  caution. Add a reference if they're the same piece.
- **The range** is the middle half of the counted prices, widened so that its ends are among them.
  It passes over one at each end from 5 prices on, two from 9, three from 13, and so on. With fewer
  than 5 it spans them all. There's a caution then, and when its top is more than twice its bottom.

## What's proved, and what's tested
These are proved of the appraisal, for any records, premiums, rates, levels and exclusions once
they've been read:
- **The premium** is in a counted price exactly once. A total gets none. A hammer price gets one, by
  the tiers of its own house and currency that were in effect on its date, with each part of the bid
  charged in exactly one tier.
- **The rate** is the newest of your own for the two currencies that isn't after the sale, and it
  isn't too old. The result is right to the nearest cent.
- **With an index,** a counted price is adjusted exactly once, after the premium and the conversion,
  and is right to the nearest cent. Both levels are the newest of your own that aren't after their
  dates, and neither is too old. With no index, nothing is adjusted.
- **The working** that's handed to the report has the very premium, tiers, rate and levels that
  gave the price. That holds for a replaced or excluded sale too.
- **The valuation date.** Every sale after that date is left out for that reason, and no other sale
  is. Such a sale matters no more than a withdrawn lot does, whatever its price. No counted price
  uses a rate, premium or level from after that date.
- **A piece counts once.** Records are of one piece if a chain of references connects them, and only
  then. Only its latest sale up to any valuation date can count.
- **If a piece sold more than once on its last day,** the references decide which sale is the
  latest, and then the ids. The sales that the references leave tied are all found, but the caution
  that names them is only tested.
- **Nothing is left out without cause.** A piece's latest sale counts unless you exclude it, or it
  really lacks a price, a known basis, a premium, a usable rate or a usable level, or its total,
  before or after adjusting, rounds to 0.00 or is too large to hold.
- **An excluded sale** never counts, and its price changes no range or median, adjusted or not. Each
  sale that you name, up to any valuation date, is handed to the report with your reason. Every
  other record is treated as it would be with no exclusions.
- **No counted price is 0.00,** so no range starts there.
- **A withdrawn or unsold lot** never counts or replaces a sale, and nothing that it lists changes
  the range or the median. Nor does adding or removing it, unless that makes or breaks a chain of
  references between two sales. Such a chain can make them one piece, or settle a tie on one day.
- **The range** is there whenever a sale counts. Its ends are the counted prices that "How it
  decides" names, so fewer than a quarter of the prices lie beyond either end. The median is the
  middle price, or halfway between the middle two. With an index, the unadjusted range is drawn in
  the same way from the same sales.

The proofs stop at reading and at printing. These are only tested:
- **Reading.** Tests cover the files, the options, and which spellings match. So it isn't
  proved that every row becomes a record. Stray quotes can still hide one, in a cell or a heading,
  as when a space follows most of its separators: check the number of records on the report's
  `Counted` line. Of reading, it's only proved that no two records share an id, and that sorting the
  rates or the levels loses and adds none.
- **The report's text.** Tests check that it has every record, prints the appraisal's figures, and
  says "below", "within" or "above the range". All but its cautions is compared with an independent
  model, in src/model.tests, on generated records from three houses in four currencies, with and
  without a valuation date, an index and exclusions.
- **The cautions and the exit codes** are tested by examples. Tests on generated records also check
  that a caution comes exactly when a missing id joins records, or when other ids would change a
  piece's latest sale.
- **What makes no difference.** Tests check that a caution never changes the range, and that the
  order of the records and the choice of separator don't. They also check that deleting the rates,
  premiums and levels dated after the valuation date changes nothing.
- **Crashes.** The proofs only cover runs that finish, so it's only tested that a run does. The
  largest test has 200,000 records and 100,000 rates, with 100,000 levels or 10,000 exclusions.

Run `stet prove` to check the proofs, and `stet test --scripts` to run the tests. Each module's
tests are beside it in src/. Those of the whole command are in src/main.tests and, by subject, in
src/end_to_end/. The scripts in test/ run the built program.
