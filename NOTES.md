# Notes

## Open questions
- **VAT.** The spec doesn't mention it. Every price and amount is taken to be in euros before VAT
  (HT).
- **How is a smaller invoice recognized?** Only against what was ordered. So the sous chef notes the
  ordered quantity with each problem, and the bookkeeper gives the ordered total of an invoice line
  that lumps several days. Until that's known, nothing is claimed.
- **How close must a credit come to an estimate?** No tolerance is assumed. The difference stays
  owed, marked as an estimate, until the bookkeeper writes it off.

## Rules that must always hold
1. We claim at the price that was charged for that delivery, whatever the price is now.
2. We never claim goods that were left off the invoice or replaced for free.
3. A match that relies on an average piece weight is always marked as an estimate.
4. A credit counts once, and only toward the supplier, the product and the days that it names.
5. A reminder asks for all that's still owed, and never for money that has been credited.
6. A problem, an invoice or a credit note that's entered twice doesn't count twice.
