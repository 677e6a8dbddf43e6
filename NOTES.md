# Notes
README.md explains the terms, and LIMITS.md lists the cases in which the papers can mislead us.

## Rules that must always hold
1. We claim at the price that was charged for that delivery, whatever the price is now.
2. We never claim goods that were left off the invoice, or replaced by free goods that we kept. Weight
   doesn't change that, whether a line is overweight or a counted line's other pieces were heavy. Free
   goods that went back settle nothing. "Free lines", below, says how we tell which those are.
3. The credits that we expect on an invoice line never add up to more than it billed.
4. A match or a claim that relies on an average piece weight is always marked as an estimate, even if the
   average is an invoice's or a credit note's own.
5. If the kitchen notes pieces, every invoice line is counted, and every credit line weighs a problem,
   the product's average weight changes no figure.
6. A credit counts once, and only toward the supplier, the product and the days that it names.
7. A problem, an invoice or a credit note that's entered twice doesn't count twice, even if its number
   has another case, dash or apostrophe.
8. We're never told that a problem is settled by a replacement whose invoice line couldn't be checked.
9. A reminder asks for all that's surely still owed, even beside an unchecked replacement, and never for
   money that has been credited.
10. A short text is never longer than 160 characters, and its items add up to the reminder's total.

## Other rules
**Names and products**
- A supplier's name is unique, and so are each supplier's product names, invoice numbers and credit note
  numbers. Case doesn't count. `-`, `–` and `—` count as one character, and so do `'`, `’` and `‘`. A repeat
  gets 409, and the first is shown as it was typed.
- A name or a number is refused if it has an invisible character or the blank U+2800, a double space, a
  space that isn't the plain one, or a hyphen such as U+2011 or the minus sign.
- A quantity is refused unless the product's sizes convert it to the product's own unit.
- Sizes apply to past deliveries too. So a different crate is a new product, and changing a crate's
  size needs `?is_correction=true`. A unit that converts can't be made to stop converting.

**At the back door**
- A product has at most one shortage and one refusal a day. They give the same order, and together
  can't exceed it. A problem has at most one replacement a day, and those can't exceed the problem. Only
  the part that's an estimate may exceed either, and no more goods are claimed than were billed.
- A day is from the year 2000 up to today in Paris.
- Deleting a problem deletes its replacements and its write-off.

**Smaller invoices**
- If an invoice covers a day and no line charges for the product, it was left off. A later invoice that
  charges for it reopens the problem.
- A line's order is known from `ordered`, or if each of its days has a problem that only it charged for.
  It counts as at least what the kitchen noted for its days. If an estimate exceeds its day's order, the
  excess shows as left off, unless the line billed that much more.

**Replacements**
- Billing more than was ordered isn't claimed in itself. But if a replacement came on that line's days,
  that much of it wasn't free, unless the line is overweight. One whose day no line charges for is free.
- A line by the kilo that isn't counted is overweight if what it billed above the order of all its days is
  at most a tenth of that order, and less than half of each replacement of those days, even one that's on a
  free line. It's then judged as if it had billed just its order.
- A replacement for goods that were left off is taken to be billed, unless it's on a free line. So
  the line for its day left that much more off, or another replacement on it was free.
- A replacement is unchecked if it takes goods off its problem, isn't wholly on a free line, and a line
  that charges for its day has no known order. It counts as free meanwhile. Whatever its status, its
  problem lists those invoices in `invoices_to_check`, each once, in the order that they were entered.

**Free lines**
- A free line is the replacement that was noted on its days. If it's too small for all of them, the
  others may be unchecked.
- Refused goods came from free lines if no line charges for the product that day, and that day's free lines
  hold the whole order that the kitchen noted. A line for several days counts in full toward each day. The
  refusal itself shows as left off. A replacement that was noted at the door was kept, and still counts.
- The rest of a free line makes up for problems of its own days and the 14 before.
- A problem that waits only gets those goods that no problem which would otherwise be owed can use. So if
  a credit pays for part of the other problem, it gets just that part, rounded down to a thousandth.

**Credits and write-offs**
- A credit is judged by its amount, and its quantity only decides which problems it goes to. Whatever it
  falls short by is owed, even a cent or against an estimate. A surplus is unmatched, and isn't taken off
  other days or products.
- Where something lumped could be for several problems, the choice that uses the most of it wins. Next
  comes a problem of that very size, and then the oldest, or for a free line the newest.
- A written-off problem keeps the credit that it had then. It only gets more credit or lumped goods if
  no other problem can use them, unless it was written off before its invoice came. One that shows no
  `credited_at_write_off` takes them like any other, until its write-off is sent again.

**Estimates**
- A problem that shares an invoice line, a free line or a credit line with an estimate is marked too,
  even if only a replacement puts it on that line. So are problems that share one if comparing their
  units takes an average, and the unmatched rest of such a credit line. A crate's weight divided by its
  count is an average.
- A paper's own average weight also marks the problems that its goods or its credits could have been for,
  even if they have nothing open. It doesn't mark one that only has a replacement on that line's days.

**Counted lines**
- `pieces` is a whole number from 1 to 10,000. Its line needs a quantity above 0 in kilos, and a product
  whose sizes convert pieces to kilos. An invoice line's `ordered_unit` then defaults to `piece`.
- An invoice line with `pieces` is counted if its `ordered`, and its own days' problems with their orders,
  are all in pieces, or in crates whose count the product gives. Otherwise it's judged by its weight. If a
  counted line that charges is compared with a replacement in kilos, that takes the product's average.
- A counted free line goes by its own weight against what's noted in kilos, which alone makes no estimate.
  It goes by its pieces against anything else, even crates that have a weight and no count. If it's shared
  by both, each uses up its own proportion of it, and all the problems that it may be for are estimates.
- A credit line only weighs a problem if its kilos per piece are at least half of the counted line's, and
  its days have no other problem with that product. One that's settled or written off counts, and a
  shortage and a refusal are two. On any other credit line, `pieces` changes nothing.
- The first of these that applies gives the weight of a problem's open pieces. The reminder shows
  it, and so does `open_quantity`, even while the problem waits for `ordered`.
  1. If they're all of the line's pieces, it's the line's weight. That's exact.
  2. If credit lines weigh the problem, each piece has their average weight, up to the whole line's in all.
     That's exact if they count just the open pieces, and otherwise an estimate.
  3. Each piece has the line's average weight. That's an estimate.
- When claims are cut, the problems that credits weigh come first, oldest first, and the others share
  what's left equally by the piece. Pieces that were written off, or that wait for `ordered`, count too. A
  claim that's cut is an estimate, and one that's cut to nothing is settled.
- If lumped goods could be for several problems, the pieces that a credit line weighs stay open first,
  after those of a write-off.

**A reminder's short text**
- Each product that's owed something has one item, with the sum for its problems. The largest comes
  first, and on a tie the product that was entered first.
- If all the items don't fit, as many of the first ones are kept as do, and a last item gathers the rest,
  as in "3 autres produits 12,50 €". A name is never cut, and "é" and "€" are one character each.
- An amount is followed by "(estimation)" if any of what it asks for is one. That goes for a product, the
  gathered item and the total, and the marks count toward the 160.

**Sizes**
- A quantity is at most 10,000, to three places. A price is at most 10,000 €, to four. A crate holds at
  most 1,000 pieces, and a crate or a piece weighs at most 100 kg.
- A paper has at most 500 lines and spans at most 366 days. An invoice may have no lines, but a credit note
  needs one.
- A page of a list has 1 to 100 rows. A statement's `owed` is for all its problems, whatever its `?status=`.
