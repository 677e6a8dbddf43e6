# Credits the Kitchen Is Owed

An HTTP service for a bistro, on Postgres. The kitchen notes missing and refused goods at the back
door, and the bookkeeper enters invoices and credit notes. The service converts crates, pieces and
kilos, finds whether each promise was met by a smaller invoice, a free replacement or a credit, and
prepares a reminder in French for each supplier that still owes something. It sends nothing itself.

## Running it
Postgres 14 or later has to be installed.

    export ADMIN_TOKEN=$(openssl rand -hex 16)
    stet run &      # serves http://127.0.0.1:8080, on a development database

`stet release` builds it for production, where `DATABASE_URL` names the database. `HOST` and `PORT`
say where it listens, and `HOSTS` lists the names that it answers to.

Two crates of tomatoes are refused, billed all the same, and then credited at too low a price:

```sh
api() { curl -s "127.0.0.1:8080$1" -H "Authorization: Bearer $ADMIN_TOKEN" ${2:+--json "$2"}; echo; }

api /suppliers '{"name": "Primeurs Émile"}'
api /products '{"supplier_id": 1, "name": "Tomates", "unit": "kilo", "sizes": {"kilos_per_crate": 6}}'
api /problems '{"product_id": 1, "day": "2027-01-04", "kind": "refused",
  "quantity": 2, "unit": "crate", "ordered": 5, "note": "Moldy. Karim will take them off."}'
api /invoices '{"supplier_id": 1, "number": "F-101", "days": {"first": "2027-01-04", "last": "2027-01-06"},
  "lines": [{"product_id": 1, "quantity": 48, "unit": "kilo", "unit_price": 3.50,
             "ordered": 8, "ordered_unit": "crate"}]}'
api /credit-notes '{"supplier_id": 1, "number": "AV-7", "days": {"first": "2027-01-04", "last": "2027-01-06"},
  "lines": [{"product_id": 1, "quantity": 12, "unit": "kilo", "amount": 36}]}'
api /problems/1             # expected 42.00, credited 36.00, owed 6.00
api /suppliers/1/reminder
```

## Routes
Every request has a bearer token. The roles are `kitchen`, `bookkeeper` and `manager`, and each may do
all that those before it may. `ADMIN_TOKEN` is a manager's. A `?` marks an optional field.

| Route | Least role | Body, or what it does |
|-|-|-|
| `POST /accounts`, `GET /accounts` | manager | `name`, `role` |
| `POST /accounts/:id/token` | manager | Returns a new token, and ends the account's last one |
| `POST /suppliers` | kitchen | `name` |
| `POST /products` | kitchen | `supplier_id`, `name`, `unit`, `sizes?` |
| `PUT /products/:id/sizes` | kitchen | Up to two of `pieces_per_crate`, `kilos_per_crate` and `average_piece_kilos` |
| `POST /problems` | kitchen | `product_id`, `day`, `kind` (`missing` or `refused`), `quantity`, `unit`, `ordered`, `ordered_unit?`, `note?` |
| `POST /problems/:id/replacements` | kitchen | `day`, `quantity`, `unit` |
| `DELETE /problems/:id`, `/replacements/:id` | kitchen | Removes a mistake |
| `POST /invoices` | bookkeeper | `supplier_id`, `number`, `days`, and `lines` of `product_id`, `days?`, `quantity`, `unit`, `unit_price`, `ordered?`, `ordered_unit?` |
| `POST /credit-notes` | bookkeeper | `supplier_id`, `number`, `days`, and `lines` of `amount`, `product_id?`, `days?`, `quantity?`, `unit?` |
| `DELETE /invoices/:id`, `/credit-notes/:id` | bookkeeper | To correct one, delete it and enter it again |
| `PUT`, `DELETE /problems/:id/write-off` | bookkeeper | Stops asking for the rest of a claim, or starts again |
| `GET /suppliers`, `/products`, `/problems`, `/invoices`, `/credit-notes` | kitchen | What was entered, by pages (`?limit=`, and `?after=` the last page's `next`). All but the first take `?supplier_id=` |
| `GET /invoices/:id`, `/credit-notes/:id` | kitchen | The document with its lines |
| `GET /problems/:id` | kitchen | Its status, its matches and what's owed |
| `GET /suppliers/:id/statement` | kitchen | The same for all its problems, or those of one `?status=`, and any credit that matches none |
| `GET /reminders`, `/suppliers/:id/reminder` | kitchen | Reminders. The second is 404 if nothing is owed |

- A unit is `crate`, `piece` or `kilo`. Money is in euros before VAT, and a price is per `unit`.
- `days` are those of the deliveries that a document or a line is for. A line's default to its
  document's.
- `ordered` is what should have come, by the delivery slips and without replacements. An invoice line
  needs it if it lumps a problem's day with other days. A line with a price of 0 is for free goods.
- Papers may be entered in any order. A write that's repeated with the same `idempotency-key` header
  gets the first reply.

| A problem's `status` | Meaning |
|-|-|
| `settled` | Left off, replaced or credited in full. `matches` says how |
| `owed` | Billed and not fully credited. Only these are in reminders |
| `written_off` | The bookkeeper gave up the rest |
| `awaiting_invoice` | No invoice covers its day yet |
| `needs_ordered_total` | Its invoice line lumps several days, and has no `ordered` |
| `billed_twice` | Several lines charge for that product on that day, so its price is unclear. Merge them, or narrow their days |

NOTES.md has the finer rules.

## What's proved
- **The price.** Of the invoice lines that are searched, the one that's picked is the only one that
  charged for that product on that day. Goods are valued at a line's price exactly, rounded down to a
  cent (src/billing.stet).
- **Nothing counts twice.** The step that shares out left-off goods, free goods and credits loses and
  invents nothing, and gives a problem no more than it lacks. It only gives along the links that it's
  handed, and never leaves a problem lacking while something linked to it is unused
  (src/allocation.stet).
- **Units.** Conversions agree with a product's sizes, and one that isn't called an estimate comes out
  the same whatever the average piece weighs (src/units.stet).

## What's only tested
- Loading the papers, working out what was left off or free, linking it and the credits to problems,
  and passing the right goods and line to be valued. Besides examples, a test generates the papers of a
  supplier whose story is known, and expects just what it forgot to be owed (src/worlds.tests).
- That the estimate mark reaches every match that the average affects. Generated books are matched
  under two averages, and everything unmarked has to agree.
- That the sharing meets as much as any other could, against a brute-force search.
- Statements, reminders and roles, through the real server (src/main.tests). Unique keys in the
  database refuse a second entry, and that's tested with callers who race.
- Size. test/large.py runs three years of one busy supplier, and the largest documents. With ten years
  (7,280 problems and 145,600 invoice lines), a statement took about a second.
