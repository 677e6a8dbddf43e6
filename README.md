# Credits the Kitchen Is Owed

When goods are missing or spoiled at a bistro's back door, the driver often promises to take them off the
bill. This HTTP service checks that the promise is kept. The kitchen notes what went wrong, and the
bookkeeper enters the invoices and credit notes. The service converts between crates, pieces and kilos,
works out what each supplier still owes, and prepares a reminder in French. It sends nothing itself.

## The words that it uses
- A **problem** is a shortage or a refusal of one product on one day.
- A **replacement** is goods that a driver brought to make up for a problem. It only counts for the problem
  that it's noted on.
- A **paper** is an invoice or a credit note. Each of its **lines** is for the deliveries of certain days,
  and one that covers several days **lumps** them. A credit line with no product is a **lump sum**.
- Goods were **left off** if the invoice billed less than was ordered.
- A **free line** is an invoice line with a price of 0, for free goods that came.
- A problem's **open** goods are those that were neither left off nor replaced for free. Its **claim** is
  the credit that's expected for them, at the price that was charged for that delivery. What hasn't been
  credited of that is **owed**, unless the bookkeeper gives it up by a **write-off**.
- Credit that no claim accounts for is **unmatched**.
- An **estimate** is a figure that relies on the average weight of a piece.
- A **statement** shows what became of each of a supplier's problems.

## From a refusal to a reminder
You need Stet, curl and Postgres 14 or later. Start the server, which makes its own development database,
and wait until it answers.

```sh
export ADMIN_TOKEN=$(openssl rand -hex 16)
stet run &
until curl -sf 127.0.0.1:8080/healthz; do sleep 1; done

get() { curl -s "127.0.0.1:8080$1" -H "Authorization: Bearer $ADMIN_TOKEN"; echo; }
post() { curl -s "127.0.0.1:8080$1" -H "Authorization: Bearer $ADMIN_TOKEN" --json "$2"; echo; }
```

Add a supplier, and a product that comes in crates of six kilos. In a new database, each gets the id 1.

```sh
post /suppliers '{"name": "Primeurs Émile"}'
post /products '{"supplier_id": 1, "name": "Tomates", "unit": "kilo", "sizes": {"kilos_per_crate": 6}}'
```

On Monday, the kitchen refuses two of the five crates that it ordered.

```sh
post /problems '{"product_id": 1, "day": "2027-01-04", "kind": "refused",
  "quantity": 2, "unit": "crate", "ordered": 5, "note": "Moldy. Karim will take them off."}'
get /problems/1    # "status":"awaiting_invoice"
```

The invoice lumps Monday to Wednesday, for which eight crates were ordered. It bills all 48 kilos, so the
two crates weren't left off.

```sh
post /invoices '{"supplier_id": 1, "number": "F-101", "days": {"first": "2027-01-04", "last": "2027-01-06"},
  "lines": [{"product_id": 1, "quantity": 48, "unit": "kilo", "unit_price": 3.50,
             "ordered": 8, "ordered_unit": "crate"}]}'
get /problems/1    # "expected":42.00,"credited":0.00,"owed":42.00
```

A credit note comes, but at too low a price. The reminder asks for the rest.

```sh
post /credit-notes '{"supplier_id": 1, "number": "AV-7", "days": {"first": "2027-01-04", "last": "2027-01-06"},
  "lines": [{"product_id": 1, "quantity": 12, "unit": "kilo", "amount": 36}]}'
get /problems/1    # "expected":42.00,"credited":36.00,"owed":6.00
get /suppliers/1/reminder    # Bonjour, avoirs en attente : Tomates 6,00 €. Total : 6,00 € HT. Merci.
```

A reminder has a `subject` and a `text` for an email, and a `short_text` of at most 160 characters for a
text message. Before you rely on one, read [LIMITS.md](LIMITS.md), which lists the cases in which the
answer is known to be wrong. [NOTES.md](NOTES.md) has the finer rules.

For production, `stet release` builds the server. `DATABASE_URL` then names the database, `HOST` and `PORT`
say where it listens, and `HOSTS` lists the names that it answers to.

## Entering papers
Papers may be entered in any order, and money is in euros before VAT.

- A unit is `crate`, `piece` or `kilo`, and a price is for one of the line's `unit`.
- `days` are those of the deliveries that a paper is for. A line that gives none has its paper's.
- `ordered` is what should have come on the line's days, by the delivery slips and without replacements.
  A line needs it if it lumps a problem's day with others. Give it too if a replacement came on its days.
  Otherwise there's no telling whether the replacement was billed, and it's **unchecked**.
- Cut goods never weigh just what was ordered. So a line by the kilo that's only a little heavier than its
  order is **overweight**, and isn't taken to have billed a replacement.
- Leave out a line at 0 € that only lists what's missing, since it would count as free goods.
- Some goods, such as fish, are ordered by the piece and billed by the kilo. Give those lines their
  `pieces`. If the order and the problems are counts too, the invoice line is **counted**. It's then judged
  by its pieces, and each open piece is claimed at the line's average weight. A credit line with `pieces`
  that covers just one problem **weighs** it, which replaces that average with the real weight. If the open
  pieces would then weigh more than their whole line, their claims are **cut** to fit it.

## Routes
Each of these needs a bearer token. The roles are `kitchen`, `bookkeeper` and `manager`, and each may do
all that those before it may. `ADMIN_TOKEN` is a manager's. A `?` after a field means that it's optional.
A write that's repeated with the same `idempotency-key` header gets the first reply.

| Route | Least role | Body, or what it does |
|-|-|-|
| `POST /accounts`, `GET /accounts` | manager | `name`, `role` |
| `POST /accounts/:id/token` | manager | Returns a new token, and ends the account's last one |
| `POST /suppliers` | kitchen | `name` |
| `POST /products` | kitchen | `supplier_id`, `name`, `unit`, `sizes?` |
| `PUT /products/:id/sizes` | kitchen | Up to two of `pieces_per_crate`, `kilos_per_crate` and `average_piece_kilos` |
| `POST /problems` | kitchen | `product_id`, `day`, `kind` (`missing` or `refused`), `quantity`, `unit`, `ordered`, `ordered_unit?`, `note?` |
| `POST /problems/:id/replacements` | kitchen | `day`, `quantity`, `unit` |
| `DELETE /problems/:id`, `/replacements/:id` | kitchen | Removes a mistake |
| `POST /invoices` | bookkeeper | `supplier_id`, `number`, `days`, and `lines` of `product_id`, `days?`, `quantity`, `unit`, `pieces?`, `unit_price`, `ordered?`, `ordered_unit?` |
| `POST /credit-notes` | bookkeeper | `supplier_id`, `number`, `days`, and `lines` of `amount`, `product_id?`, `days?`, `quantity?`, `unit?`, `pieces?` |
| `DELETE /invoices/:id`, `/credit-notes/:id` | bookkeeper | To correct one, delete it and enter it again |
| `PUT`, `DELETE /problems/:id/write-off` | bookkeeper | Stops asking for the rest of a claim, or starts again |
| `GET /suppliers`, `/products`, `/problems`, `/invoices`, `/credit-notes` | kitchen | What was entered, by pages (`?limit=`, and `?after=` the last page's `next`). All but the first take `?supplier_id=` |
| `GET /invoices/:id`, `/credit-notes/:id` | kitchen | The paper with its lines |
| `GET /problems/:id` | kitchen | Its status, its matches and what's owed |
| `GET /suppliers/:id/statement` | kitchen | The same for all its problems, or those of one `?status=`, and any credit that matches none |
| `GET /reminders`, `/suppliers/:id/reminder` | kitchen | Reminders, each with a `subject`, a `text` and a `short_text`. The second is 404 if nothing is owed |

## A problem's status
A problem **waits** in the last three of these, and nothing is asked for until its papers are mended.

| `status` | Meaning |
|-|-|
| `settled` | It was left off, replaced or credited in full, and `matches` says how |
| `replacement_unchecked` | It would be settled, but a replacement is unchecked. Enter the invoices in `invoices_to_check` again, with `ordered` |
| `owed` | It was billed, and isn't fully credited. Only these are in reminders |
| `written_off` | The bookkeeper gave up the rest |
| `awaiting_invoice` | No invoice covers its day yet |
| `needs_ordered_total` | Its invoice line lumps several days, and has no `ordered` |
| `billed_twice` | Several lines charge for that product on that day, so its price is unclear. Merge them, or narrow their days |

## What's proved
`stet prove` shows that the following hold for any books, whenever the matching gives an answer.
src/rules.stet has the exact terms.

- **The price.** Each problem is in the statement once. Its claim is its open goods at the price of the one
  line that charged for that delivery, rounded down to a cent. It only waits for one of the three reasons
  above, and if it was billed twice it's never shown as settled.
- **Goods that were left off or replaced aren't claimed.** While any of a problem is open, these have been
  taken off it, or off other problems that they may be for. That's proved for each of them by itself.
  - All that its line left off.
  - Each of its replacements, less what that day's lines may have billed above their orders.
  - Each free line of its day or the next 14, less what was noted as a replacement or went back. One that
    kilos and pieces share is only proved to count for the smaller of its weight and its pieces.
- **Goods that were billed are claimed.** A problem is open in full if its line billed the whole order,
  and no replacement or free line could bear on it. That's only tested if one of the line's days has both a
  shortage and a refusal, and it doesn't hold if an estimate exceeds its day's order.
- **Counted lines.** Their open pieces are priced by the papers' weights, and never by the product's
  average. The claims on one line add up to no more than it billed, and a claim is only cut if the line
  is too light for its open pieces. A cut never makes a claim larger.
- **Unchecked replacements.** One never makes a problem `settled`. If free lines are large enough to hold
  it, whether it's unchecked is only tested.
- **Estimates.** A claim is marked if comparing its own papers' units takes an average, if its weight is an
  average, or if it was cut. So is a claim that shares a credit line with one that's marked.
- **Credits.** Each cent goes to one problem of the line's days and product, or is listed as unmatched. No
  problem gets more than its claim, and none is owed while a credit for it is unmatched.
- **Reminders.** There's one just when something is owed, and its `total` is the sum. Its text has an item
  for each problem that's owed, with that amount and its mark. Its short text fits in 160 characters, and
  ends with the total.
- **Units.** The conversions agree with a product's sizes, and one that isn't called an estimate doesn't
  depend on the average.

## What's only tested
`stet test --scripts` checks the rest, on examples and on generated books.

- **Which problem gets goods or credit that could be for several.** That includes how lines and
  replacements add up together, that no more goods are taken off than the papers show, and that a problem
  which waits or was written off takes nothing from another, apart from the cases in LIMITS.md. The two
  `story_of_each_…` files in src/ write the papers of a supplier whose story is known, and expect the same
  story back.
- **The finer rules of goods:** that free goods which went back settle nothing, that only overweight is
  forgiven, how kilos and pieces share one free line, and by how much each claim is cut.
- **That the claims on a line that isn't counted add up to no more than it billed.**
- **That the estimate mark reaches every figure that the average affects,** and isn't on exact ones.
- **That paying a reminder ends it,** apart from the cases in LIMITS.md.
- **How things are written.** That covers names, numbers, quantities and sums, both in JSON and in French,
  the total in a reminder's subject and text, and which items a short text shows.
- **The server and its database.** The tests check roles on every route, what's refused, callers who
  race, and that loading the books changes no answer. Most are in src/scenes/.
- **That the matching doesn't panic, and is fast enough.** test/large.py runs three years of busy
  suppliers and the largest papers.

## Finding your way in the code
Start at `match_up` in src/matching.stet. For each product it calls src/goods.stet, which finds the goods
that were left off or replaced, and it then shares out the credits. src/lumped_goods.stet decides who gets
goods that could be for several problems, and src/settlement.stet prices what stays open.
src/statement.stet and src/reminder.stet present the result, and src/main.stet lists the routes' modules.
