Value range: USD 13,312.00 to 20,280.00, with buyer's premium
Median:      USD 15,708.33
Counted:     5 of 11 records
Method:      the middle prices, passing over the lowest and the highest
As of:       2026-06-30, at index level 130 (2026-06-01)
Unadjusted:  USD 12,800.00 to 19,500.00, median 14,500.00

Cautions
  - Left out for want of a price, premium, rate or index level: F1.
  - Sold after the valuation date: H1.

A1  2021-06-15  Ashby's  Walnut bureau, Hartley family
  Left out: the same piece's latest sale is A3, on 2026-03-12.
  GBP 6,000.00 hammer + 1,500.00 premium = GBP 7,500.00
  The premium is 25% of 6,000.00.
  GBP 7,500.00 = USD 10,575.00, at 1.41 USD per GBP (2021-06-01)
  USD 10,575.00 x 130 / 100 = USD 13,747.50, from the index level of 2021-01-01

A2  2023-10-04  Maison Varenne  Bureau en noyer
  Left out: the same piece's latest sale is A3, on 2026-03-12.
  EUR 9,800.00 already includes the premium.
  EUR 9,800.00 = USD 10,290.00, at 1.05 USD per EUR (2023-10-02)
  USD 10,290.00 x 130 / 110 = USD 12,160.91, from the index level of 2023-01-01

A3  2026-03-12  Ashby's  George I walnut bureau, ex Hartley
  Counted at USD 20,280.00, within the range.
  GBP 12,000.00 hammer + 3,000.00 premium = GBP 15,000.00
  The premium is 26% of 10,000.00 + 20% of 2,000.00.
  GBP 15,000.00 = USD 19,500.00, at 1.3 USD per GBP (2026-03-02)
  USD 19,500.00 x 130 / 125 = USD 20,280.00, from the index level of 2026-01-01

B1  2025-11-20  Corwin & Hale  Walnut bureau with feather banding
  Counted at USD 15,708.33, within the range.
  USD 14,500.00 already includes the premium.
  USD 14,500.00 x 130 / 120 = USD 15,708.33, from the index level of 2025-01-01

B2  Walnut bureau with feather banding
  Left out: withdrawn from the auction. Its listed figure, 60000, is ignored.

C1  2026-05-07  Maison Varenne  Burr walnut bureau on bun feet
  Counted at USD 13,312.00, within the range.
  EUR 9,000.00 hammer + 2,520.00 premium = EUR 11,520.00
  The premium is 28% of 9,000.00.
  EUR 11,520.00 = USD 12,800.00, at 0.9 EUR per USD (2026-05-04)
  USD 12,800.00 x 130 / 125 = USD 13,312.00, from the index level of 2026-01-01

D1  2026-01-22  Corwin & Hale  Walnut bureau, much restored
  Counted at USD 4,030.00, below the range.
  USD 3,100.00 hammer + 775.00 premium = USD 3,875.00
  The premium is 25% of 3,100.00.
  USD 3,875.00 x 130 / 125 = USD 4,030.00, from the index level of 2026-01-01

E1  2026-06-30  Corwin & Hale  Walnut bureau with a royal inventory mark
  Counted at USD 48,000.00, above the range.
  USD 48,000.00 already includes the premium.
  USD 48,000.00 x 130 / 130 = USD 48,000.00, from the index level of 2026-06-01

F1  2026-04-14  Lindt Auktionen  Schreibkommode aus Nussbaum
  Left out: there's no CHF/USD rate on or before this date.

G1  Small walnut bureau
  Left out: it didn't sell. Its listed figure, 8000-12000, is ignored.

H1  2026-10-01  Corwin & Hale  Burr walnut bureau, on bun feet
  Left out: it sold after the valuation date.
