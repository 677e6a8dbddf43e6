# Credits the Kitchen Is Owed

An HTTP service for a bistro, on Postgres. The kitchen notes missing and refused goods at the back
door, and the bookkeeper enters invoices and credit notes. The service converts crates, pieces and
kilos, finds whether each promise was met by a smaller invoice, a free replacement or a credit, and
prepares a reminder in French for each supplier that still owes something. It sends nothing itself.

## Running it
Postgres 14 or later has to be installed.

    export ADMIN_TOKEN=$(openssl rand -hex 16)
    stet run &      # serves http://127.0.0.1:8080, on a development database

`stet release` builds it for production, where `DATABASE_URL` names the database. `HOST` and `PORT`
say where it listens, and `HOSTS` lists the names that it answers to.

Two crates of tomatoes are refused, billed all the same, and then credited at too low a price:

```sh
api() { curl -s "127.0.0.1:8080$1" -H "Authorization: Bearer $ADMIN_TOKEN" ${2:+--json "$2"}; echo; }

api /suppliers '{"name": "Primeurs Émile"}'
api /products '{"supplier_id": 1, "name": "Tomates", "unit": "kilo", "sizes": {"kilos_per_crate": 6}}'
api /problems '{"product_id": 1, "day": "2027-01-04", "kind": "refused",
  "quantity": 2, "unit": "crate", "ordered": 5, "note": "Moldy. Karim will take them off."}'
api /invoices '{"supplier_id": 1, "number": "F-101", "days": {"first": "2027-01-04", "last": "2027-01-06"},
  "lines": [{"product_id": 1, "quantity": 48, "unit": "kilo", "unit_price": 3.50,
             "ordered": 8, "ordered_unit": "crate"}]}'
api /credit-notes '{"supplier_id": 1, "number": "AV-7", "days": {"first": "2027-01-04", "last": "2027-01-06"},
  "lines": [{"product_id": 1, "quantity": 12, "unit": "kilo", "amount": 36}]}'
api /problems/1             # expected 42.00, credited 36.00, owed 6.00
api /suppliers/1/reminder
```

## Routes
Every request has a bearer token. The roles are `kitchen`, `bookkeeper` and `manager`, and each may do
all that those before it may. `ADMIN_TOKEN` is a manager's. A `?` marks an optional field.

| Route | Least role | Body, or what it does |
|-|-|-|
| `POST /accounts`, `GET /accounts` | manager | `name`, `role` |
| `POST /accounts/:id/token` | manager | Returns a new token, and ends the account's last one |
| `POST /suppliers` | kitchen | `name` |
| `POST /products` | kitchen | `supplier_id`, `name`, `unit`, `sizes?` |
| `PUT /products/:id/sizes` | kitchen | Up to two of `pieces_per_crate`, `kilos_per_crate` and `average_piece_kilos` |
| `POST /problems` | kitchen | `product_id`, `day`, `kind` (`missing` or `refused`), `quantity`, `unit`, `ordered`, `ordered_unit?`, `note?` |
| `POST /problems/:id/replacements` | kitchen | `day`, `quantity`, `unit` |
| `DELETE /problems/:id`, `/replacements/:id` | kitchen | Removes a mistake |
| `POST /invoices` | bookkeeper | `supplier_id`, `number`, `days`, and `lines` of `product_id`, `days?`, `quantity`, `unit`, `pieces?`, `unit_price`, `ordered?`, `ordered_unit?` |
| `POST /credit-notes` | bookkeeper | `supplier_id`, `number`, `days`, and `lines` of `amount`, `product_id?`, `days?`, `quantity?`, `unit?`, `pieces?` |
| `DELETE /invoices/:id`, `/credit-notes/:id` | bookkeeper | To correct one, delete it and enter it again |
| `PUT`, `DELETE /problems/:id/write-off` | bookkeeper | Stops asking for the rest of a claim, or starts again |
| `GET /suppliers`, `/products`, `/problems`, `/invoices`, `/credit-notes` | kitchen | What was entered, by pages (`?limit=`, and `?after=` the last page's `next`). All but the first take `?supplier_id=` |
| `GET /invoices/:id`, `/credit-notes/:id` | kitchen | The document with its lines |
| `GET /problems/:id` | kitchen | Its status, its matches and what's owed |
| `GET /suppliers/:id/statement` | kitchen | The same for all its problems, or those of one `?status=`, and any credit that matches none |
| `GET /reminders`, `/suppliers/:id/reminder` | kitchen | Reminders, each with a `subject`, a `text` and a `short_text`. The second is 404 if nothing is owed |

- A unit is `crate`, `piece` or `kilo`. Money is in euros before VAT, and a price is per `unit`.
- `days` are those of the deliveries that a document or a line is for. A line's default to its
  document's.
- `ordered` is what should have come, by the delivery slips and without replacements. An invoice line
  needs it if it lumps a problem's day with other days. Give it too if a replacement came on the line's
  days, or the replacement can't be checked.
- A replacement is *unchecked* if it takes goods off its problem, isn't wholly on a free line, and a line
  that charges for the product on its day has no known order. It counts as free until that invoice is
  entered again with `ordered`. Whatever its status, a problem lists those invoices' numbers in
  `invoices_to_check`, each once, in the order that they were entered.
- A line that's billed by the kilo is *overweight* if what it billed above its order is at most a tenth of
  that order, and less than half of each replacement that came on its days. It's judged as if it had
  billed just its order. So a replacement that's billed only in small part can go unseen. A counted line
  (below) is never overweight.
- A line with a price of 0 is for free goods that came. Leave out one that only lists what's missing.
  A problem that's still waiting for a paper doesn't take them from one that would be owed.
- A supplier's name is unique, and so are each supplier's product names, invoice numbers and credit note
  numbers. Case doesn't count. `-`, `–` and `—` count as one character, and so do `'`, `’` and `‘`. A repeat
  gets 409, and the first is shown as it was typed. **Other likenesses aren't caught,** such as `AV 1` for
  `AV-1`, or `O` for `0`. Books that already held a pair that differs by a dash or an apostrophe
  keep both, so delete a paper that's there twice.
- Papers may be entered in any order. A write that's repeated with the same `idempotency-key` header
  gets the first reply.

| A problem's `status` | Meaning |
|-|-|
| `settled` | Left off, replaced or credited in full. `matches` says how |
| `replacement_unchecked` | It would be settled, but a replacement may have been billed. See `invoices_to_check` |
| `owed` | Billed and not fully credited. Only these are in reminders |
| `written_off` | The bookkeeper gave up the rest |
| `awaiting_invoice` | No invoice covers its day yet |
| `needs_ordered_total` | Its invoice line lumps several days, and has no `ordered` |
| `billed_twice` | Several lines charge for that product on that day, so its price is unclear, and a replacement may not have been free. Merge them, or narrow their days |

A reminder's `short_text` is one line of at most 160 characters, to send by itself as a text message. It
gives what's owed for each product, largest first, gathers those that don't fit, and marks its estimates:

    Bonjour, avoirs en attente : Tomates 38,00 €, Cèpes 30,00 €. Total : 68,00 € HT. Merci.
    Bonjour, avoirs en attente : Bar 30,80 € (estimation), 3 autres produits 12,50 €. Total : 43,30 € HT (estimation). Merci.

NOTES.md has the finer rules.

## Free goods that are refused
If no line charges for the product on a refusal's day, and that day's free lines hold the whole order that
the kitchen noted, the refused goods came from those lines, and replace nothing. So if two crates come to
replace others and are spoiled too, note two of two as refused, and the first two stay owed. A replacement
that was noted at the door was kept, and still counts.

## Pieces that are billed by weight
One of six sea bass is refused, billed all the same, and then credited at its real weight:

```sh
api /products '{"supplier_id": 1, "name": "Bar", "unit": "piece", "sizes": {"average_piece_kilos": 1.2}}'
api /problems '{"product_id": 2, "day": "2026-11-02", "kind": "refused", "quantity": 1, "unit": "piece", "ordered": 6}'
api /invoices '{"supplier_id": 1, "number": "F-1", "days": {"first": "2026-11-02", "last": "2026-11-02"},
  "lines": [{"product_id": 2, "quantity": 6.6, "unit": "kilo", "pieces": 6, "unit_price": 28}]}'
api /problems/2             # 1.1 kg, so 30.80 is owed, as an estimate
api /credit-notes '{"supplier_id": 1, "number": "AV-1", "days": {"first": "2026-11-02", "last": "2026-11-02"},
  "lines": [{"product_id": 2, "quantity": 0.95, "unit": "kilo", "pieces": 1, "amount": 26.60}]}'
api /problems/2             # settled, and no estimate
```

- `pieces` is a whole number from 1 to 10,000. Its line needs a quantity above 0 in kilos, and a product
  whose sizes convert pieces to kilos. An invoice line's `ordered_unit` then defaults to `piece`.
- An invoice line with `pieces` is *counted* if its `ordered`, and its days' problems with their orders,
  are all in pieces, or in crates whose count the product gives. Its goods are then judged as that many
  pieces, which is no estimate. Otherwise it's judged by its weight.
- Against a problem or a replacement that's noted in kilos, a free line counts for its own weight, whatever
  its `pieces`. That alone makes no estimate.
- A credit line with `pieces` *weighs* a problem if that's its product's only one on the credit's days,
  its invoice line is counted, and the credit's kilos per piece are at least half of that line's. On any
  other credit line, `pieces` changes nothing. Every credit is still judged by its amount.
- Open pieces on a counted line are claimed at its price per kilo. The first of these that applies gives
  their weight, which `open_quantity` and the reminder show:
  1. If they're all of the line's pieces, it's the line's weight. That's exact.
  2. If credit lines weigh the problem, each piece has their average weight, up to the whole line's in all.
     That's exact if they count just the open pieces, and otherwise an estimate.
  3. Each piece has the line's average weight. That's an estimate.
- A line's open pieces together never weigh more than the line. Where those rules would make them, the
  problems that credits weigh come first, oldest first, and the others share what's left equally by the
  piece. A claim that's *cut* this way is an estimate.

## Known limits
LIMITS.md lists the cases in which the answer is known to be wrong, each with its way round.

## What's proved
These hold for every statement and reminder, whatever is in the books. src/rules.stet has the exact
terms. A problem's *open* goods are those that were neither left off nor replaced. A credit line *names*
the problems of its days, and of its product if it has one.

The proofs cover the sums and the estimate marks. They don't cover loading the books from the database,
writing a sum out as "18,00 €" or as JSON, or the names, document numbers and quantities that are shown
beside it. Those are only tested.

- **The price.** Each problem is in the statement once. Its expected credit is its open goods at the
  price of the only line that charged for that product on that day, rounded down to a cent. With no such
  line, nothing is owed. With several, nothing is owed and it's never shown as settled.
- **Waiting.** A problem only waits if no invoice covers it, if it was billed twice, or if its line lumps
  days and has no `ordered`.
- **Counted lines.** Open pieces on a counted line are priced by the three rules above, whatever the
  product's average weight, unless they're cut. The credits that are expected on the line add up to no more
  than it billed, and a claim is only cut if the line's open pieces would weigh more than the line. Which
  claims are cut, and by how much, is only tested. If the line has one problem, everything is in pieces,
  and it billed no more than were kept, nothing is owed.

  Below, a counted line is measured by its pieces and not by its kilos. But a free one goes by its weight
  if all that it may be for was noted in kilos. If only some of that was, it's proved to count for at least
  the smaller of the two, and its proportions are only tested.
- **Goods that were left off or replaced aren't claimed.** Before any of a problem is claimed, these are
  taken off it, or off other problems that they may be for:
  - what its line billed below `ordered`, or below the order that was noted with the problem
  - each of its replacements, less anything that the lines for that day may have billed above their orders
  - each free line of its day or the next 14, less the replacements that were noted on that line's days,
    and the refusals of those days that came from free lines

  That's proved for each paper by itself. It's only tested that one billed crate doesn't count against two
  replacements, and that two free lines of one invoice both count.
- **Overweight** doesn't count against a replacement, if it's measured against the line's `ordered`, or
  against the kitchen's note on a line for one day. Other overweight is only tested.
- **Goods that were billed are claimed.** A problem is claimed in full if its line billed the whole
  order, no replacement was for it or came on that line's days, and no free line could be for it. That's
  only tested if one of the line's days has both a shortage and a refusal. It doesn't hold if an estimate
  exceeds its day's order.
- **Unchecked replacements.** A replacement never makes a problem `settled` if a line that charged for
  its day has no known order. The problem lists that invoice to check, and the rest of it is still asked
  for. Only invoices that charged without `ordered` on a replacement's day are listed. If the day's free
  lines are large enough to hold the replacement, whether it's unchecked is only tested.
- **Estimates.** A problem and its matches are marked if any of these holds:
  - Two of its units only convert by an average. Those are its own, its line's, its replacements' and
    those of free lines that could be for it. Once its line's order is known, the units of that order and
    of the other problems that only it charged for count too. If a credit is due, so do those of the
    credits that name it and don't weigh it.
  - It has open pieces on a counted line, and neither that line nor the credits that weigh it count just
    that many.
  - It was cut.
  - It's due a credit, and one credit line names both it and a marked claim. Any unmatched rest of a line
    that names a marked claim is marked too.
- **Credits.** Each cent of a credit line counts once: it goes to a problem that the line names, or is
  listed as unmatched. No problem gets more than it's due, and none is owed while a credit that names it
  has an unmatched rest.
- **Reminders.** What's owed is the expected credit less what was credited, or nothing if it's written
  off. There's a reminder just when something is owed, and its `total` is the sum. Its text has an item
  for each problem that's owed, which ends in that amount and says if it's an estimate. The subject is
  marked if any item is. That the subject and the text's closing request give the total is only tested.
- **Short texts.** A short text has at most 160 characters, whatever the names and the sums. It ends with
  the reminder's total, which is marked just if part of it is an estimate. The sums that are worked out
  for its items add up to that total. That the line then shows each item, with its own sum and mark, is
  only tested.
- **Units.** The rates between crates, pieces and kilos agree with a product's sizes. A rate that isn't
  called an estimate is the same whatever the average piece weighs (src/units.stet).

## What's only tested
- **Which problem gets lumped goods and credits,** and that no more goods are taken off than the papers
  show. That includes claiming the rest of a problem that was partly made good, or whose replacement was
  billed. The goods that a billed replacement hides are only tested too, as is the order of a line that
  has a problem on each of its days and no total. src/story_of_each_crate.tests writes the papers of a supplier whose
  story is known, with three products and ten fates for a crate.
  - Papers that go day by day have to tell that very story, except for which problem of its day a lump
    sum pays.
  - Lumped papers have to give the right number of crates. They give the right sum too, to a few cents,
    except in the cases that LIMITS.md lists. A line that would pass for overweight
    is written by the crate.
  - A brute-force search checks that the sharing meets as much as any other could.
- **That paying a reminder ends it,** and that a write-off takes nothing from other claims, apart from
  the cases in LIMITS.md. Generated reminders are paid by day, by item, by product or in one sum, with
  no `pieces` (src/reminder.tests). A first reminder then has to be settled to the cent. LIMITS.md says when
  a later one may not be.
- **That free goods which went back settle nothing,** that a waiting problem makes no other one owed, and
  that a free line makes up for no more than it holds, in kilos and pieces together (src/free_goods.tests).
- **That the credits expected on a line that isn't counted add up to no more than it billed**
  (src/statement.tests).
- **That lumping a delivery with good days doesn't change its claim,** unless the larger order makes its
  line overweight (src/goods.tests).
- **That a line which isn't overweight keeps all of its surplus,** and that one which is gives just the
  claims that its order would. Generated lines by the kilo are compared with lines by the crate.
- **That the product's average changes no figure** when all is noted in pieces, counted and weighed, and
  which problem gets the pieces that a lumped line left off. src/counts.tests writes the papers of a
  fishmonger whose story is known. It also compares generated counted lines with lines by the piece, and
  checks that `pieces` changes nothing elsewhere, and that no more pieces are claimed than were billed.
  Cuts are compared with a slow version of their rule. The weight that `open_quantity` and
  a reminder show is only tested too.
- **The rest of `invoices_to_check`:** its numbers and their order, that a free line or an order from the
  kitchen's notes keeps an invoice off it, and that a free line doesn't vouch for more replacements than
  it holds (src/statement.tests).
- **That the estimate mark passes along a chain of shared lines,** to every figure that the average
  affects. Generated books of several products are matched under two averages, and every unmarked entry
  has to agree. That exact figures aren't marked is only tested too.
- **The rest of a reminder's text,** and how it writes numbers. Generated reminders are read back, and
  their sums and marks are compared with the matches (src/reminder.tests).
- **The rest of a short text:** each item's name, sum and mark, their order, how many are kept, and that
  the line shows just those. Generated ones are read back, and compared with a slow version of the rules
  (src/reminder.tests).
- **The database.** Generated books of two suppliers are entered through the real server. Its reports
  have to equal those worked out from all of that supplier's rows, so the invoice lines that its query
  skips change nothing, and no credit crosses suppliers (src/main.tests).
- **Entering papers.** Unique keys in the database refuse a second entry, and each write checks its
  quantities at run time. Both are tested with callers who race. Roles are tested on every route. Older
  books that hold a name twice are opened in a test too.
- **That matching doesn't panic,** and its size. test/large.py runs three years of four busy suppliers,
  the largest documents, and a reminder for 3,000 products. With ten years (7,280 problems and 145,600
  invoice lines), a statement took under two seconds.
