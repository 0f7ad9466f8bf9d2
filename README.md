# Comparable Sale Adjuster

`comps` estimates an antique's value range from auction results. It restates each result as the
total that the buyer paid, in one currency, leaves out withdrawn lots and repeat sales, and shows
the working for every record.

    stet build -o tmp/comps
    tmp/comps example/sales.csv --currency USD --premiums example/premiums.csv --rates example/rates.csv

That prints [example/report.txt](example/report.txt), which includes:

    Value range: USD 12,800.00 to 19,500.00, with buyer's premium
    Median:      USD 15,125.00
    Counted:     6 of 11 records

    A3  2026-03-12  Ashby's  George I walnut bureau, ex Hartley
      Counted at USD 19,500.00, within the range.
      GBP 12,000.00 hammer + 3,000.00 premium = GBP 15,000.00
      The premium is 26% of 10,000.00 + 20% of 2,000.00.
      GBP 15,000.00 = USD 19,500.00, at 1.3 USD per GBP (2026-03-02)

It exits with 0 if there's a range, 1 if no sale could be counted, 2 for a mistake in a file or an
option, and 3 if the report couldn't be written.

## The files
Each is a UTF-8 CSV file whose header has all of the columns below, in any order. Other columns are
ignored. Write dates as `2026-03-31`, currencies as `GBP`, and amounts as `12500.50` or
`"12,500.50"`. Leave out `--premiums` or `--rates` if no sale needs them.

| Sales | |
|-|-|
| `id` | Your own name for the record, with no commas or semicolons. |
| `date`, `house` | When and where it sold. |
| `status` | `sold`, `withdrawn` or `unsold`. Only a sale needs a date, a house or a price. |
| `price`, `currency` | The recorded price, or blank if it wasn't disclosed. |
| `basis` | `hammer` if the price lacks the premium, `total` if it includes it, or `unknown`. |
| `earlier` | The ids of earlier records of the same piece, separated by `;`, or blank. |
| `description` | Free text, or blank. |

| Premiums, a row for each tier | |
|-|-|
| `house`, `currency` | Whose premium it is, and for sales in which currency. |
| `since` | The day on which this set of tiers replaced the one before, or blank for the oldest set. |
| `above`, `percent` | The percentage charged on the part of a bid from this amount up to the next tier. The first tier starts at 0. |

| Rates | |
|-|-|
| `date`, `from`, `to`, `rate` | On that date, one `from` bought `rate` of `to`. It works in both directions. |

## How it decides
- **Rates.** A sale gets the newest rate dated on it or up to 31 days before. `--max-rate-age DAYS`
  changes that limit.
- **Gaps.** A sale that lacks a price, a known basis, a premium or a rate is left out, with the
  reason. If that's a piece's latest sale, an earlier one doesn't stand in for it.
- **Repeat sales.** Records are of one piece if any chain of references connects them, even through
  a withdrawn lot or an id that isn't in the file.
- **Suspected resales.** Unlinked pieces whose descriptions have the same words both count, with a
  caution. Add a reference if they're the same piece.
- **The range** is the middle half of the counted prices, widened to real prices. It passes over one
  at each end from 5 prices on, two from 9, three from 13, and so on. With fewer than 5 it spans them
  all. There's a caution then, and when its top is more than twice its bottom.

## What's proved, and what's tested
These are proved of the appraisal, for any records, premiums and rates once they've been read:
- A counted price has the premium exactly once. A total gets none, and a hammer price gets one,
  in which each part of the bid is charged in exactly one tier.
- Only sales count. A withdrawn or unsold lot never counts, and never replaces a sale.
- Of the records that a chain of references connects, at most one counts, and none sold later than
  that one.
- A converted price uses a rate for the right two currencies, which is neither after the sale nor
  too old, and is right to the nearest cent.
- There's a range whenever a sale counts. Both its ends are counted prices, with the median between.

These are only tested, most of them also against an independent model:
- reading the files, and the report's text and cautions
- finding the house's tiers for a date, and the newest rate
- that unconnected records stay separate, and which of two sales on one day is the later
- which prices are the range's ends and its median, and that what a withdrawn lot lists makes no
  other difference

A total that's too large to hold is caught as the program runs, and its sale is left out.
