// Names and numbers that are entered twice.
import keys
import sql
import tasks
import server/scenarios { Reply }
import ../main { with_older_database }
import ./bodies {
  NewCreditNote, NewInvoice, NewProduct, NewSupplier, credit_note, invoice, line, problem, refund,
}
import ./steps { add, add_billed, admin, delete, post, standing, with_products, with_supplier }

with scenarios
with Keys, keys.KeyChecks = steps.server_keys()

test "a paper isn't taken again with another dash" {
  with_products(() => {
    id = add_billed(problem(:refused, 2, of: 5))
    _ = add(credit_note("AV-1", on: 2, [refund(18)]))
    for (number, status) in [("AV–1", 409), ("av—1", 409), ("AV\u{2800}1", 400)] {
      expect post(credit_note(number, on: 2, [refund(18)])).status() == status
    }

    expect standing(id) == "owed 18.00"

    _ = add(invoice("F–9", on: 9, [line(5, price: 18)]))
    expect post(invoice("F-9", on: 9, [line(5, price: 18)])).status() == 409
  })
}

test "a product or a supplier isn't taken again with another dash or apostrophe, and keeps its name" {
  with_supplier(() => {
    _ = add(NewProduct { name: "Huile d’olive" })
    expect post(NewProduct { name: "Huile d'olive" }).status() == 409
    expect admin().get("/products").text_at("items.0.name") == "Huile d’olive"

    _ = add(NewSupplier { name: "Primeurs – Rungis" })
    expect post(NewSupplier { name: "Primeurs - Rungis" }).status() == 409
  })
}

// All that needs a name or a number of its own.
table Named   | path: Str {
  supplier    | "/suppliers"
  product     | "/products"
  invoice     | "/invoices"
  credit_note | "/credit-notes"
}

// A paper's line is for the product that has the same id as its supplier.
fn Named.enter(self, name: Str, supplier_id: Int = 1) -> Reply {
  product = supplier_id
  match self {
    :supplier => post(NewSupplier { name })
    :product => post(NewProduct { supplier_id, name })
    :invoice => post(NewInvoice {
      ..invoice(name, on: 2, [line(5, price: 18, product: product)]),
      supplier_id,
    })
    :credit_note =>
      post(NewCreditNote { ..credit_note(name, on: 2, [refund(18, product)]), supplier_id })
  }
}

// A character, and the ways to type it.
table Sign   | ways: Str {
  letter     | "éÉ"
  dash       | "-–—"
  apostrophe | "'’‘"
}

fn spell(signs: [Sign], choices: [u8]) -> Text {
  var name = ""
  for at, sign in signs {
    ways = sign.ways.char_list()
    name.push_char(ways[Int(choices[at]) % ways.size])
  }

  name
}

test "a new name that several enter at once is added just once, however they type it" (
  entries: [([Sign; 3], [[u8; 3]; 3]); 3],
) {
  with_products(() => {
    for kind in Named.all {
      for at, (signs, choices) in entries {
        names = choices.map(each => spell(signs, each))
        statuses = tasks.map_index(3, i => kind.enter(names[i]).status())
        is_new = entries[..at].all(each => each.0 != signs)
        expect statuses.sorted() == [if is_new { 201 } else { 409 }, 409, 409]
        first = statuses.find(201) else continue
        expect admin().get(kind.path).contains(names[first])
      }
    }
  })
}

// Rows from before dashes and apostrophes were folded. Each list has two pairs and a single name.
const older_books: Sql = """
  insert into supplier (name, name_key) values
    ('A–1', 'a–1'), ('A-1', 'a-1'), ('B’2', 'b’2'), ('B‘2', 'b‘2'), ('C—3', 'c—3');
  insert into product (supplier_id, name, name_key, unit)
    select n, name, name_key, 'crate' from generate_series(1, 2) n, supplier order by id, n;
  insert into invoice (supplier_id, number, number_key, first_day, last_day)
    select supplier_id, name, name_key, '2026-11-02', '2026-11-02' from product order by id;
  insert into credit_note (supplier_id, number, number_key, first_day, last_day)
    select supplier_id, name, name_key, '2026-11-02', '2026-11-02' from product order by id
  """

fn with_older_books(scene: fn()) { with_older_database(migrations: 12, older_books, scene) }

test "older books keep both of a pair, and none of their names can be entered again" {
  with_older_books(() => {
    for kind in Named.all {
      listed = admin().get(kind.path + if kind == :supplier { "" } else { "?supplier_id=2" })
      expect ["A–1", "A-1", "B’2", "B‘2", "C—3"].all(name => listed.contains(name))
      for name in ["A–1", "A-1", "A—1", "B’2", "B‘2", "B'2", "C—3", "C-3"] {
        expect [1, 2].all(supplier => kind.enter(name, supplier).status() == 409)
      }
    }
  })
}

test "an older paper can only be entered again once both of its pair are deleted" {
  (kind, is_reversed) = (each(Named.invoice, Named.credit_note), each(false, true))
  with_older_books(() => {
    for (name, one, other) in [("A—1", 1, 3), ("B'2", 5, 7)] {
      (first, second) = if is_reversed { (other, one) } else { (one, other) }
      delete("{kind.path}/{first}")
      expect kind.enter(name).status() == 409
      delete("{kind.path}/{second}")
      expect kind.enter(name).status() == 201
      expect admin().delete("{kind.path}/{second}").status() == 404
    }
  })
}
