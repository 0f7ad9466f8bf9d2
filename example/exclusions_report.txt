Value range: USD 12,800.00 to 19,500.00, with buyer's premium
Median:      USD 15,125.00
Counted:     4 of 11 records
Method:      from the lowest price to the highest

Cautions
  - Fewer than five sales were counted, so the range is only a rough guide.
  - Left out for want of a price, premium or rate: F1.
  - Possible resale: C1, H1 are described alike, but no reference links them, so they're treated as different pieces.
  - Left out at your request: D1, E1.

A1  2021-06-15  Ashby's  Walnut bureau, Hartley family
  Left out: the same piece's latest sale is A3, on 2026-03-12.
  GBP 6,000.00 hammer + 1,500.00 premium = GBP 7,500.00
  The premium is 25% of 6,000.00.
  GBP 7,500.00 = USD 10,575.00, at 1.41 USD per GBP (2021-06-01)

A2  2023-10-04  Maison Varenne  Bureau en noyer
  Left out: the same piece's latest sale is A3, on 2026-03-12.
  EUR 9,800.00 already includes the premium.
  EUR 9,800.00 = USD 10,290.00, at 1.05 USD per EUR (2023-10-02)

A3  2026-03-12  Ashby's  George I walnut bureau, ex Hartley
  Counted at USD 19,500.00, within the range.
  GBP 12,000.00 hammer + 3,000.00 premium = GBP 15,000.00
  The premium is 26% of 10,000.00 + 20% of 2,000.00.
  GBP 15,000.00 = USD 19,500.00, at 1.3 USD per GBP (2026-03-02)

B1  2025-11-20  Corwin & Hale  Walnut bureau with feather banding
  Counted at USD 14,500.00, within the range.
  USD 14,500.00 already includes the premium.

B2  Walnut bureau with feather banding
  Left out: withdrawn from the auction. Its listed figure, 60000, is ignored.

C1  2026-05-07  Maison Varenne  Burr walnut bureau on bun feet
  Counted at USD 12,800.00, within the range.
  EUR 9,000.00 hammer + 2,520.00 premium = EUR 11,520.00
  The premium is 28% of 9,000.00.
  EUR 11,520.00 = USD 12,800.00, at 0.9 EUR per USD (2026-05-04)

D1  2026-01-22  Corwin & Hale  Walnut bureau, much restored
  Left out at your request: much restored
  USD 3,100.00 hammer + 775.00 premium = USD 3,875.00
  The premium is 25% of 3,100.00.

E1  2026-06-30  Corwin & Hale  Walnut bureau with a royal inventory mark
  Left out at your request: royal provenance
  USD 48,000.00 already includes the premium.

F1  2026-04-14  Lindt Auktionen  Schreibkommode aus Nussbaum
  Left out: there's no CHF/USD rate on or before this date.

G1  Small walnut bureau
  Left out: it didn't sell. Its listed figure, 8000-12000, is ignored.

H1  2026-10-01  Corwin & Hale  Burr walnut bureau, on bun feet
  Counted at USD 15,750.00, within the range.
  USD 15,750.00 already includes the premium.
