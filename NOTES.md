# Notes

## Open questions
- **May a withdrawn lot connect two sales?** The spec says that withdrawn lots never affect the
  range, and also that a piece counts once, however long its chain of references. If a sale refers
  to a withdrawn lot, which refers to an earlier sale, the two rules pull apart. The program follows
  the chain, since otherwise one piece would count twice. Nothing else about the lot matters.
- **Should old prices be adjusted for inflation?** The spec names only fees and currencies, so they
  aren't. Nor are sales tax and other charges added.

## Rules that must always hold
1. Every price in my range includes the buyer's premium exactly once.
2. A withdrawn lot never affects my range, whatever figure it lists.
3. A piece counts at most once, and only at its latest sale, however its records are connected.
4. Every price is in my currency, at one of my own rates from the time of the sale. No rate or
   premium is ever guessed.
5. The range never goes beyond what buyers really paid for the pieces that count.
6. Every record is in the report, with what was done with it and why.
