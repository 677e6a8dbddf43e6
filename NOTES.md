# Notes

## Rules that must always hold
1. We claim at the price that was charged for that delivery, whatever the price is now.
2. We never claim goods that were left off the invoice, or replaced by free goods that we kept. Weight
   doesn't change that, whether a line is overweight or a counted line's other pieces were heavy. Free
   goods that went back settle nothing. LIMITS.md says how we tell which went back, and where the papers
   can mislead us.
3. The credits that we expect on an invoice line never add up to more than it billed.
4. A match or a claim that relies on an average piece weight is always marked as an estimate, even if the
   average is an invoice's or a credit note's own.
5. If the kitchen notes pieces, every invoice line is counted, and every credit line weighs a problem,
   the product's average weight changes no figure.
6. A credit counts once, and only toward the supplier, the product and the days that it names.
7. A problem, an invoice or a credit note that's entered twice doesn't count twice, even if its number
   has another case, dash or apostrophe.
8. We're never told that a problem is settled by a replacement whose invoice line couldn't be checked.
9. A reminder asks for all that's surely still owed, even beside an unchecked replacement, and never for
   money that has been credited.
10. A short text is never longer than 160 characters, and its items add up to the reminder's total.

## Other rules
**Products**
- A quantity is refused unless the product's sizes convert it to the product's own unit.
- Sizes apply to past deliveries too. So a different crate is a new product, and changing a crate's
  size needs `?is_correction=true`. A unit that converts can't be made to stop converting.

**At the back door**
- A product has at most one shortage and one refusal a day. They give the same order, and together
  can't exceed it. A problem has at most one replacement a day, and those can't exceed the problem. Only
  the part that's an estimate may exceed either, and no more goods are claimed than were billed.
- A day is from the year 2000 up to today in Paris.
- A replacement only counts for the problem that it's noted on.
- Deleting a problem deletes its replacements.

**Matching**
- A smaller invoice is only recognized against what was ordered. Until that's known, nothing is claimed.
- If an invoice covers a day and no line charges for the product, it was left off. A later invoice that
  charges for it reopens the problem.
- A line's order counts as at least what the kitchen noted for its days. If an estimate exceeds its
  day's order, the excess shows as left off, unless the line billed that much more.
- Billing more than was ordered isn't claimed in itself. But if a replacement came on that line's days,
  that much of it wasn't free, unless the line is overweight. That's measured against the order of all
  the line's days, and against the whole of each replacement, even one that's on a free line.
- A line's order is known from `ordered`, or if each of its days has a problem that only it charged for.
  A replacement whose day no line charges for is free.
- A replacement for goods that were left off is taken to be billed, unless it's on a free line. So
  the line for its day left that much more off, or another replacement on it was free.
- A free line is the replacement that was noted on its days. If it's too small for all of them, the
  others may be unchecked.
- A free line that wasn't noted at the door makes up for problems of its own days and the 14 before.
- A problem that's waiting, for its invoice, for `ordered` or because it was billed twice, only gets those
  goods of such a line that no problem which would otherwise be owed can use. So if a credit pays for part
  of the other problem, it gets just that part, rounded down to a thousandth.
- A free line for several days counts in full toward each day's order, in telling whether refused goods
  came from it. The refusal itself shows as left off.
- Each claim is rounded down to a cent, and a reminder has no least sum.
- A last cent isn't forgiven, as when several fish are each credited to the nearest cent. It's asked for
  until it's written off.
- A credit gets no tolerance against an estimate. The difference stays owed until it's written off.
- A credit for a replacement's day doesn't pay a problem of another day. It's listed as unmatched, and the
  problem is still asked for until the credit is entered for the problem's day.
- A credit is judged by its amount, so one at a lower price leaves the difference owed. Its quantity
  only decides which problems it goes to. A surplus is listed as unmatched, and isn't taken off other
  days or products.
- Where something lumped could be for several problems, the choice that uses the most of it wins. Next
  comes a problem of that very size, and then the oldest, or for a free line the newest. If the papers
  fit several stories, the one that's found may split a problem, and be a few cents off.
- A problem that shares an invoice line, a free line or a credit line with an estimate is marked too,
  even if only a replacement puts it on that line. So are problems that share one if comparing their
  units takes an average. A crate's weight divided by its count is an average. Counted lines, below, has
  the rule for a paper's own average.
- A written-off problem keeps the credit that it had then. It only gets more credit or lumped goods if
  no other problem can use them, unless it was written off before its invoice came (see
  LIMITS.md). One that shows no `credited_at_write_off` takes them like any other, until its write-off is
  sent again.

**Counted lines**
- Only the problems of a line's own days decide whether it's counted, even for a free line. If a line that
  charges is then compared with a replacement in kilos, that takes the product's average.
- A counted free line goes by its pieces against crates that have a weight and no count. That takes the
  product's average, so it's an estimate.
- If a counted free line is shared by kilos and pieces, each uses up its own proportion of it. So one of
  two pieces leaves half of the weight. All the problems that it may be for are then estimates.
- A shortage and a refusal on one day are two problems, so a credit line for that day weighs neither. A
  problem that's settled or written off counts there too.
- A problem that waits for its line's `ordered` shows its weight by the same rules as a claim.
- If lumped goods could be for several problems, the pieces that a credit line weighs stay open first,
  after those of a write-off.
- An average weight also marks the problems that its goods or its credits could have been for, even if
  they have nothing open. It doesn't mark one that only has a replacement on that line's days.
- Pieces that were written off, or that wait for `ordered`, count among their line's open pieces. A problem
  whose weight is cut to nothing is settled, as an estimate.

**A reminder's short text**
- Each product that's owed something has one item, with the sum for its problems. The largest comes
  first, and on a tie the product that was entered first.
- If all the items don't fit, as many of the first ones are kept as do, and a last item gathers the rest.
  A name is never cut. Characters are counted as a name's are, so "é" and "€" are one each.
- An amount is followed by "(estimation)" if any of what it asks for is one. That goes for a product, the
  gathered item and the total, and the marks count toward the 160.

**Sizes**
- A quantity is at most 10,000, to three places. A price is at most 10,000 €, to four. A crate holds at
  most 1,000 pieces, and a crate or a piece weighs at most 100 kg.
- A document has at most 500 lines and spans at most 366 days.
- A name or a number is refused if it has an invisible character or the blank U+2800, a double space, a
  space that isn't the plain one, or a hyphen such as U+2011 or the minus sign. `–` and `—` are allowed.
