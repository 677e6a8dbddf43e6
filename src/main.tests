// These tests run the real server beside an empty database, on a simulated network and clock. The
// clock starts on 2027-03-01.
import json
import sql
import tasks
import server/access_test { Customer }
import server/db { Schema }
import server/scenarios { Reply, anonymous }
import server/test_db
import ./books { Books }
import ./random_books { Draw }
import ./reminder { Reminder }
import ./statement
import ./suppliers { Supplier }
import ./scenes/bodies { bass }
import ./scenes/steps {
  add_at, admin, delete, entry, hire, standing, verdict, with_bass, with_products, with_supplier,
}

with scenarios
with Keys, KeyChecks = steps.server_keys()

pub fn with_server(scene: fn()) { test_db.run(main, database.Migrations.steps, scene) }

test "only a manager hands out tokens, and a new token ends the last one" {
  with_server(() => {
    chef = hire("ann", "kitchen")
    expect chef.get("/suppliers").status() == 200 and anonymous().get("/suppliers").status() == 401
    expect hire("bo", "bookkeeper").post("/accounts/2/token", "").status() == 403
    expect admin().get("/accounts").text_at("items.1.name") == "ann"
    expect admin().post("/accounts/2/token", "").status() == 201
    expect chef.get("/suppliers").status() == 401
  })
}

// Two of the five crates of tomatoes that were ordered for Monday 4 January.
const spoiled_tomatoes: Str =
  `{"product_id":1,"day":"2027-01-04","kind":"refused","quantity":2,"unit":"crate","ordered":5}`

const one_crate_on_tuesday: Str = `{"day":"2027-01-05","quantity":6,"unit":"kilo"}`

// This bills all 30 kilos of Monday's tomatoes.
const full_invoice: Str = `
  {"supplier_id":1, "number":"F-101", "days":{"first":"2027-01-04","last":"2027-01-08"},
  "lines":[{
    "product_id":1, "days":{"first":"2027-01-04","last":"2027-01-04"},
    "quantity":30, "unit":"kilo", "unit_price":3.5}]}
  `

// This credits Monday's two crates, but at 3 euros a kilo and not 3.50.
const cheap_credit: Str = `
  {"supplier_id":1, "number":"AV-7", "days":{"first":"2027-01-04","last":"2027-01-08"},
  "lines":[{"product_id":1, "quantity":12, "unit":"kilo", "amount":36}]}
  `

// ## Whether a replacement was really free

// The fields of an invoice line, apart from its product.
fn line(quantity: Str, unit: Str, price: Int, ordered: Int? = none) -> Text {
  order = if ordered is some(total) { ",\"ordered\":{total}" } else { "" }
  "\"quantity\":{quantity},\"unit\":\"{unit}\",\"unit_price\":{price}{order}"
}

// Enters supplier 1's invoice for one day of November, and returns its id.
fn bill(number: Str, on: Int, lines: [Text], product: Int = 1) -> Int {
  day = "\"2026-11-{on.zero_pad(2)}\""
  items = lines.map(fields => "\{\"product_id\":{product},{fields}}").join(",")
  add_at(
    "/invoices",
    "\{\"supplier_id\":1,\"number\":\"{number}\",\"days\":\{\"first\":{day},\"last\":{day}},"
      + "\"lines\":[{items}]}",
  )
}

// ## Pieces that are billed by weight

// An invoice or a credit note for days of November, whose one line has these fields.
fn paper(number: Str, fields: Str, first: Int = 2, last: Int = 2, product: Int = bass) -> Text {
  days = json.object()
    .put("first", "2026-11-{first.zero_pad(2)}")
    .put("last", "2026-11-{last.zero_pad(2)}")
    .finish()
  "\{\"supplier_id\":1,\"number\":\"{number}\",\"days\":{days},"
    + "\"lines\":[\{\"product_id\":{product},{fields}}]}"
}

fn counted(kilos: Str, pieces: Int, price: Int = 28, ordered: Int? = none) -> Text {
  "{line(kilos, "kilo", price, ordered)},\"pieces\":{pieces}"
}

// Notes a problem on a day of November, and returns its id.
fn note(product: Int, kind: Str, quantity: Int, of: Int, on: Int, unit: Str) -> Int {
  noted = json.object()
    .put("product_id", product)
    .put("day", "2026-11-{on.zero_pad(2)}")
    .put("kind", kind)
    .put("quantity", quantity)
    .put("unit", unit)
    .put("ordered", of)
  add_at("/problems", noted.finish())
}

fn refuse_bass(quantity: Int = 1, of: Int = 6, on: Int = 2, unit: Str = "piece") -> Int {
  note(bass, "refused", quantity, of, on, unit)
}

fn reminder_text() -> Text { admin().get("/suppliers/1/reminder").text_at("text") }

// ## A reminder's short text

fn add_product(name: Str) -> Int {
  add_at("/products", `{"supplier_id":1,"name":"NAME","unit":"crate"}`.replace("NAME", name))
}

// One of five crates is missing on a day of November. Returns the problem's id.
fn miss_a_crate(product: Int, on: Int) -> Int {
  add_at(
    "/problems",
    "\{\"product_id\":{product},\"day\":\"2026-11-{on.zero_pad(2)}\","
      + `"kind":"missing","quantity":1,"unit":"crate","ordered":5}`,
  )
}

// The same, and all five are billed.
fn owe(product: Int, price: Int, on: Int = 2) {
  id = miss_a_crate(product, on)
  _ = bill("F-{id}", on, [line("5", "crate", price)], product)
}

fn credit_the_2nd(product: Int, amount: Int) {
  _ = add_at(
    "/credit-notes",
    `{"supplier_id":1,"days":{"first":"2026-11-02","last":"2026-11-02"},`
      + "\"number\":\"AV-{product}\",\"lines\":[\{\"product_id\":{product},\"amount\":{amount}}]}",
  )
}

// Both routes have to give the same one.
fn short_text() -> Text {
  text = admin().get("/suppliers/1/reminder").text_at("short_text")
  expect admin().get("/reminders").text_at("items.0.short_text") == text
  text
}

test "a reminder has a short text beside its long one" {
  with_supplier(() => {
    owe(add_product("Tomates"), 18)
    expect short_text()
      == "Bonjour, avoirs en attente : Tomates 18,00 €. Total : 18,00 € HT. Merci."
    expect admin().get("/suppliers/1/reminder").text_at("subject")
      == "Avoirs en attente : 18,00 € HT"
    expect reminder_text().ends_with(
      "Reste dû : 18,00 €\n\nMerci de nous adresser un avoir de 18,00 € HT.\n\nCordialement,"
    )
  })
}

test "a short text adds up what's still owed on each product, and puts the largest first" {
  with_supplier(() => {
    (ceps, tomatoes) = (add_product("Cèpes"), add_product("Tomates"))
    owe(ceps, 30)
    owe(tomatoes, 18)
    owe(tomatoes, 20, on: 4)
    expect short_text()
      == "Bonjour, avoirs en attente : Tomates 38,00 €, Cèpes 30,00 €. Total : 68,00 € HT. Merci."

    credit_the_2nd(tomatoes, 10)
    expect short_text()
      == "Bonjour, avoirs en attente : Cèpes 30,00 €, Tomates 28,00 €. Total : 58,00 € HT. Merci."

    credit_the_2nd(ceps, 30)
    expect short_text()
      == "Bonjour, avoirs en attente : Tomates 28,00 €. Total : 28,00 € HT. Merci."
  })
}

test "on a tie, the product that was entered first comes first, whenever its problem was" {
  with_supplier(() => {
    (tomatoes, ceps) = (add_product("Tomates"), add_product("Cèpes"))
    owe(ceps, 18)
    owe(tomatoes, 18, on: each(2, 4))
    expect short_text()
      == "Bonjour, avoirs en attente : Tomates 18,00 €, Cèpes 18,00 €. Total : 36,00 € HT. Merci."
  })
}

test "a short text leaves out what's written off or has no invoice yet" {
  with_supplier(() => {
    tomatoes = add_product("Tomates")
    owe(tomatoes, 18)
    owe(add_product("Cèpes"), 30)
    expect admin().put("/problems/2/write-off", "").status() == 204
    _ = miss_a_crate(tomatoes, on: 9)
    expect short_text()
      == "Bonjour, avoirs en attente : Tomates 18,00 €. Total : 18,00 € HT. Merci."
  })
}

fn short_text_of_four(last: Str) -> Text {
  owe(add_product("Tomates cœur de bœuf"), 40)
  owe(add_product("Pommes de terre grenaille"), 30)
  owe(add_product("Échalotes"), 20)
  owe(add_product(last), 10)
  short_text()
}

test "a short text may have just 160 characters" {
  with_supplier(() => {
    text = short_text_of_four(last: "Courgettes")
    expect text.char_count() == 160
    expect text
      == "Bonjour, avoirs en attente : Tomates cœur de bœuf 40,00 €, Pommes de terre grenaille"
        + " 30,00 €, Échalotes 20,00 €, Courgettes 10,00 €. Total : 100,00 € HT. Merci."
  })
}

test "a short text that would have 161 characters gathers its last items" {
  with_supplier(() => {
    expect short_text_of_four(last: "Topinambour")
      == "Bonjour, avoirs en attente : Tomates cœur de bœuf 40,00 €, Pommes de terre grenaille"
        + " 30,00 €, 2 autres produits 30,00 €. Total : 100,00 € HT. Merci."
  })
}

test "a name that doesn't fit isn't cut, and no smaller item is kept in its place" {
  (garlic, rest) = each<(Int?, Str)>(
    (none, "1 produit 40,00 €. Total : 40,00 € HT. Merci."),
    (5, "2 produits 45,00 €. Total : 45,00 € HT. Merci."),
    (50, "Ail 50,00 €, 1 autre produit 40,00 €. Total : 90,00 € HT. Merci."),
  )
  with_supplier(() => {
    owe(add_product("a".repeat(100)), 40)
    if garlic is some(price) { owe(add_product("Ail"), price) }
    expect short_text() == "Bonjour, avoirs en attente : {rest}"
  })
}

test "a short text marks a product and its total while part of what they ask for is an estimate" {
  with_bass(() => {
    owe(1, 18)
    _ = refuse_bass(of: 1, on: 4)
    _ = bill("F-4", on: 4, [counted("1.5", 1)], bass)
    estimated = refuse_bass()
    _ = bill("F-2", on: 2, [counted("6.6", 6)], bass)
    expect short_text()
      == "Bonjour, avoirs en attente : Bar 72,80 € (estimation), Tomates 18,00 €."
        + " Total : 90,80 € HT (estimation). Merci."

    expect admin().put("/problems/{estimated}/write-off", "").status() == 204
    expect short_text()
      == "Bonjour, avoirs en attente : Bar 42,00 €, Tomates 18,00 €. Total : 60,00 € HT. Merci."
  })
}

// ## Free goods

fn refuse_crates(quantity: Int, of: Int, on: Int) -> Int {
  note(1, "refused", quantity, of, on, "crate")
}

// Some of five crates are refused on the 2nd, and all are billed. Returns the problem's id.
fn refuse_billed_crates(quantity: Int) -> Int {
  _ = bill("F-2", on: 2, [line("5", "crate", 18)])
  refuse_crates(quantity, of: 5, on: 2)
}

fn replace_on_the_3rd(id: Int, quantity: Int, unit: Str) {
  brought = json.object().put("day", "2026-11-03").put("quantity", quantity).put("unit", unit)
  _ = add_at("/problems/{id}/replacements", brought.finish())
}

test "free crates that were the day's whole order replace nothing if they were refused" {
  (kind, quantity, ordered, noted, expected) = each(
    ("refused", 2, 2, 0, "owed 36.00 exact"),
    ("refused", 1, 2, 0, "owed 18.00 exact"),
    ("refused", 1, 2, 1, "owed 18.00 exact"),
    ("refused", 2, 2, 2, "settled 0.00 exact"),
    ("refused", 2, 5, 0, "settled 0.00 exact"),
    ("missing", 2, 2, 0, "settled 0.00 exact"),
  )

  with_products(() => {
    first = refuse_billed_crates(2)
    second = note(1, kind, quantity, ordered, on: 3, "crate")
    if noted > 0 { replace_on_the_3rd(first, noted, "crate") }
    _ = bill("F-3", on: 3, [line("2", "crate", 0)])
    expect verdict(first) == expected and verdict(second) == "settled 0.00 exact"
  })
}

// A crate is refused on the 2nd and billed, another on the 4th, and one comes free on the 5th.
fn with_a_free_crate(scene: fn(Int, Int)) {
  with_products(() => {
    (first, second) = (refuse_billed_crates(1), refuse_crates(1, of: 5, on: 4))
    _ = bill("F-5", on: 5, [line("1", "crate", 0)])
    scene(first, second)
  })
}

fn bill_the_4th_and_5th(crates: Str, ordered: Int? = none) {
  _ = add_at("/invoices", paper("F-4", line(crates, "crate", 18, ordered), 4, 5, product: 1))
}

test "a problem that lacks a paper leaves a free crate to one that would be owed" {
  status = each("awaiting_invoice", "needs_ordered_total", "settled", "billed_twice")
  with_a_free_crate((first, second) => {
    match status {
      "needs_ordered_total" => bill_the_4th_and_5th("9")
      "settled" => bill_the_4th_and_5th("9", ordered: 10)
      "billed_twice" => for crates in ["5", "1"] {
        _ = bill("F-4/{crates}", on: 4, [line(crates, "crate", 18)])
      }
      else => {}
    }

    expect standing(first) == "settled 0.00" and standing(second) == "{status} 0.00"
    expect entry(first).text_at("matches.0.document") == "F-5"
    expect admin().get("/suppliers/1/reminder").status() == 404
  })
}

test "a free crate goes to the newest problem once that one stops waiting" {
  with_a_free_crate((first, second) => {
    bill_the_4th_and_5th("10", ordered: 10)
    expect standing(first) == "owed 18.00" and standing(second) == "settled 0.00"
  })
}

test "a problem that waits gets a free crate if the older one was credited or written off" {
  is_credited = each(true, false)
  with_products(() => {
    (first, second) = (refuse_billed_crates(1), refuse_crates(1, of: 5, on: 4))
    bill_the_4th_and_5th("9")
    if is_credited {
      credit_the_2nd(1, 18)
    } else {
      expect admin().put("/problems/{first}/write-off", "").status() == 204
    }

    _ = bill("F-5", on: 5, [line("1", "crate", 0)])
    expect standing(first) == if is_credited { "settled 0.00" } else { "written_off 0.00" }
    expect standing(second) == "settled 0.00"
    expect admin().get("/suppliers/1/statement").json_at("unmatched_credits") == "[]"
  })
}

test "against kilos, a free line counts for its own weight, whatever its pieces" {
  (kilos, noted, expected) = each(
    ("2", 0, "settled 0.00 exact"),
    ("2", 2, "settled 0.00 exact"),
    ("1", 0, "owed 28.00 exact"),
  )

  with_bass(() => {
    id = refuse_bass(2, unit: "kilo")
    _ = bill("F-2", on: 2, [line("6", "kilo", 28)], bass)
    _ = bill("F-3", on: 3, [counted(kilos, 1, price: 0)], bass)
    if noted > 0 { replace_on_the_3rd(id, noted, "kilo") }
    for sizes in [`{"average_piece_kilos":1.2}`, `{"average_piece_kilos":3}`] {
      expect admin().put("/products/{bass}/sizes", sizes).status() == 204
      expect verdict(id) == expected
    }
  })
}

test "against pieces, a free line counts for its pieces, whatever its weight" {
  with_bass(() => {
    id = refuse_bass()
    _ = bill("F-2", on: 2, [counted("6.6", 6)], bass)
    _ = bill("F-3", on: 3, [counted("0.9", 1, price: 0)], bass)
    expect verdict(id) == "settled 0.00 exact"
  })
}

// ## Names that are entered twice

test "a paper isn't taken again with another dash" {
  with_products(() => {
    id = refuse_billed_crates(2)
    _ = add_at("/credit-notes", paper("AV-1", `"amount":18`, product: 1))
    for (number, status) in [("AV–1", 409), ("av—1", 409), ("AV\u{2800}1", 400)] {
      expect admin().post("/credit-notes", paper(number, `"amount":18`, product: 1)).status()
        == status
    }

    expect standing(id) == "owed 18.00"

    invoice = paper("F–9", line("5", "crate", 18), 9, 9, product: 1)
    _ = add_at("/invoices", invoice)
    expect admin().post("/invoices", invoice.replace("F–9", "F-9")).status() == 409
  })
}

test "a product or a supplier isn't taken again with another dash or apostrophe, and keeps its name" {
  with_supplier(() => {
    _ = add_product("Huile d’olive")
    again = `{"supplier_id":1,"name":"Huile d'olive","unit":"crate"}`
    expect admin().post("/products", again).status() == 409
    expect admin().get("/products").text_at("items.0.name") == "Huile d’olive"

    _ = add_at("/suppliers", `{"name":"Primeurs – Rungis"}`)
    expect admin().post("/suppliers", `{"name":"Primeurs - Rungis"}`).status() == 409
  })
}

// All that needs a name or a number of its own.
table Named   | path: Str {
  supplier    | "/suppliers"
  product     | "/products"
  invoice     | "/invoices"
  credit_note | "/credit-notes"
}

fn Named.enter(self, name: Str, supplier: Int = 1) -> Reply {
  fields = match self {
    :supplier => `{"name":"NAME"}`.replace("NAME", name)
    :product => `{"supplier_id":1,"name":"NAME","unit":"crate"}`.replace("NAME", name)
    :invoice => paper(name, line("5", "crate", 18), product: 1)
    :credit_note => paper(name, `"amount":18`, product: 1)
  }

  admin().post(@path, for_ids(fields, supplier, product: supplier))
}

// A character, and the ways to type it.
table Sign   | ways: Str {
  letter     | "éÉ"
  dash       | "-–—"
  apostrophe | "'’‘"
}

fn spell(signs: [Sign], choices: [u8]) -> Text {
  var name = ""
  for at, sign in signs {
    ways = sign.ways.char_list()
    name.push_char(ways[Int(choices[at]) % ways.size])
  }

  name
}

test "a new name that several enter at once is added just once, however they type it" (
  entries: [([Sign; 3], [[u8; 3]; 3]); 3],
) {
  with_products(() => {
    for kind in Named.all {
      for at, (signs, choices) in entries {
        names = choices.map(each => spell(signs, each))
        statuses = tasks.map_index(3, i => kind.enter(names[i]).status())
        is_new = entries[..at].all(each => each.0 != signs)
        expect statuses.sorted() == [if is_new { 201 } else { 409 }, 409, 409]
        first = statuses.find(201) else continue
        expect admin().get(kind.path).contains(names[first])
      }
    }
  })
}

// Rows from before dashes and apostrophes were folded. Each list has two pairs and a single name.
const older_books: Sql = """
  insert into supplier (name, name_key) values
    ('A–1', 'a–1'), ('A-1', 'a-1'), ('B’2', 'b’2'), ('B‘2', 'b‘2'), ('C—3', 'c—3');
  insert into product (supplier_id, name, name_key, unit)
    select n, name, name_key, 'crate' from generate_series(1, 2) n, supplier order by id, n;
  insert into invoice (supplier_id, number, number_key, first_day, last_day)
    select supplier_id, name, name_key, '2026-11-02', '2026-11-02' from product order by id;
  insert into credit_note (supplier_id, number, number_key, first_day, last_day)
    select supplier_id, name, name_key, '2026-11-02', '2026-11-02' from product order by id
  """

fn with_older_books(scene: fn()) {
  test_db.run(main, database.Migrations.steps[..12], inserts: [older_books], scene)
}

test "older books keep both of a pair, and none of their names can be entered again" {
  with_older_books(() => {
    for kind in Named.all {
      listed = admin().get(kind.path + if kind == :supplier { "" } else { "?supplier_id=2" })
      expect ["A–1", "A-1", "B’2", "B‘2", "C—3"].all(name => listed.contains(name))
      for name in ["A–1", "A-1", "A—1", "B’2", "B‘2", "B'2", "C—3", "C-3"] {
        expect [1, 2].all(supplier => kind.enter(name, supplier).status() == 409)
      }
    }
  })
}

test "an older paper can only be entered again once both of its pair are deleted" {
  (kind, is_reversed) = (each(Named.invoice, Named.credit_note), each(false, true))
  with_older_books(() => {
    for (name, one, other) in [("A—1", 1, 3), ("B'2", 5, 7)] {
      (first, second) = if is_reversed { (other, one) } else { (one, other) }
      delete("{kind.path}/{first}")
      expect kind.enter(name).status() == 409
      delete("{kind.path}/{second}")
      expect kind.enter(name).status() == 201
      expect admin().delete("{kind.path}/{second}").status() == 404
    }
  })
}

// ## Drawn books, through the database
// The server has to answer as if it had read every one of the supplier's rows, and no others.

// The record as a request's body, without the fields that the server fills in.
fn body<T: json.Json>(record: T, without: [Str]) -> json.Tree {
  var tree = json.parse(json.encode(record)).root().tree()
  for name in without { _ = tree.remove(name) }
  tree
}

fn with_lines(document: json.Tree, lines: [json.Tree]) -> Text {
  json.encode(document).trim_suffix("}") + `,"lines":` + json.encode(lines) + "}"
}

fn enter(books: Books) {
  for name in ["one", "two"] {
    _ = add_at("/suppliers", json.object().put("name", name).finish())
  }

  for product in books.products {
    expect add_at("/products", json.encode(body(product, ["id"]))) == product.id
  }

  for problem in books.problems {
    new = body(problem, ["id", "is_written_off", "expected_at_write_off", "credited_at_write_off"])
    expect add_at("/problems", json.encode(new)) == problem.id
    if problem.is_written_off {
      expect admin().put("/problems/{problem.id}/write-off", "").status() == 204
    }
  }

  for each in books.replacements {
    path = "/problems/{each.problem_id}/replacements"
    expect add_at(path, json.encode(body(each, ["id", "problem_id"]))) == each.id
  }

  for invoice in books.invoices {
    own = books.invoice_lines.filter(line => line.invoice_id == invoice.id)
    lines = own.map(line => body(line, ["invoice_id"]))
    expect add_at("/invoices", with_lines(body(invoice, ["id"]), lines)) == invoice.id
  }

  for note in books.credit_notes {
    own = books.credit_lines.filter(line => line.credit_note_id == note.id)
    lines = own.map(line => body(line, ["credit_note_id"]))
    expect add_at("/credit-notes", with_lines(body(note, ["id"]), lines)) == note.id
  }
}

fn expect_reports_of(books: Books) {
  var reminders = List<Reminder>()
  for at, name in ["one", "two"] {
    id = at + 1
    account = statement.of(random_books.of_supplier(books, id))
    expect admin().get("/suppliers/{id}/statement").body == json.encode(account)
    if account.problems.last() is some(entry) {
      expect steps.entry(entry.problem.value.id).body == json.encode(entry)
    }

    if reminder.prepare(Supplier { id, name }, account) is some(prepared) {
      expect admin().get("/suppliers/{id}/reminder").body == json.encode(prepared)
      reminders.push(prepared)
    }
  }

  expect admin().get("/reminders").json_at("items") == json.encode(reminders)
}

test "the database gives the same reports as the whole books do" (seed: u64) {
  set_time_limit(120s)
  var books = Draw { seed, day_count: 30 }.any_books()
  with_server(() => {
    enter(books)
    expect_reports_of(books)

    // Deleting a row takes with it what belongs to it.
    if books.replacements.pop() is some(last) { delete("/replacements/{last.id}") }
    if books.problems.pop() is some(last) { delete("/problems/{last.id}") }
    if books.invoices.pop() is some(last) { delete("/invoices/{last.id}") }
    if books.credit_notes.pop() is some(last) { delete("/credit-notes/{last.id}") }
    expect_reports_of(books)
  })
}

// ## Access

fn set_up_team(name: Str) -> Customer {
  (bookkeeper, chef) = (hire("{name} books", "bookkeeper"), hire("{name} chef", "kitchen"))
  supplier = chef.post("/suppliers", `{"name":"NAME"}`.replace("NAME", name)).int_at("id")
  tomatoes = `{"supplier_id":1,"name":"Tomates","unit":"kilo","sizes":{"kilos_per_crate":6}}`
  product = chef.post("/products", for_ids(tomatoes, supplier, 0)).int_at("id")
  _ = chef.put("/products/{product}/sizes", `{"kilos_per_crate":6,"average_piece_kilos":0.1}`)
  id = chef.post("/problems", for_ids(spoiled_tomatoes, supplier, product)).int_at("id")
  _ = chef.post("/problems/{id}/replacements", one_crate_on_tuesday)
  _ = bookkeeper.post("/invoices", for_ids(full_invoice, supplier, product))
  _ = bookkeeper.post("/credit-notes", for_ids(cheap_credit.replace("36", "9"), supplier, product))
  Customer {
    people: [bookkeeper, chef],
    staff: [admin()],
    staff_only: ["/accounts/*"],
    never_changes: [
      ([chef], "select * from invoice"),
      ([chef], "select * from invoice_line"),
      ([chef], "select * from credit_note"),
      ([chef], "select * from credit_line"),
    ],
    refused: [(chef, "PUT DELETE /problems/:id/write-off")],
  }
}

fn for_ids(body: Str, supplier: Int, product: Int) -> Text {
  body
    .replace(`"supplier_id":1`, "\"supplier_id\":{supplier}")
    .replace(`"product_id":1`, "\"product_id\":{product}")
}

// This finds each route by itself, including any that's added later.
test "no route lets in a stranger, or lets the kitchen change the bookkeeper's papers" {
  set_time_limit(5m)
  access_test.run(with_server, set_up_team, [:shared("/*")], read_rows: test_db.rows)
}
