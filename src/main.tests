// Tests of the whole server: who may call it, and that the database changes no answer. Those of
// each feature are in src/scenes/.
import json
import keys
import sql
import server/access_test { Customer }
import server/db { Schema }
import server/scenarios { anonymous }
import server/test_db
import ./books { Books }
import ./random_books { Draw }
import ./reminder { Reminder }
import ./scenes/bodies {
  Line, NewCreditNote, NewInvoice, NewProblem, NewProduct, NewSupplier, Refund, cheap_refund,
  full_line, one_crate_on_tuesday, spoiled_tomatoes, weeks_credit_note, weeks_invoice,
}
import ./scenes/steps { add, add_at, admin, delete, hire, post_as, write_off }
import ./statement
import ./suppliers { Supplier }
import ./units { Sizes }

with scenarios
with Keys, keys.KeyChecks = steps.server_keys()

pub fn with_server(scene: fn()) { test_db.run(main, database.Migrations.steps, scene) }

// The server starts on a database that has had only this many migrations, and then these rows.
pub fn with_older_database(migrations: Int, rows: Sql, scene: fn()) {
  test_db.run(main, database.Migrations.steps[..migrations], inserts: [rows], scene)
}

// ## Random books, through the database
// The server has to answer as if it had read every one of the supplier's rows, and no others.

// The record as a request's body, without the fields that the server fills in.
fn body<T: json.Json>(record: T, without: [Str]) -> json.Tree {
  var tree = json.parse(json.encode(record)).root().tree()
  for name in without { _ = tree.remove(name) }
  tree
}

fn with_lines(document: json.Tree, lines: [json.Tree]) -> Text {
  json.encode(document).trim_suffix("}") + `,"lines":` + json.encode(lines) + "}"
}

fn enter(books: Books) {
  for name in ["one", "two"] { _ = add(NewSupplier { name }) }

  for product in books.products {
    expect add_at("/products", json.encode(body(product, ["id"]))) == product.id
  }

  for problem in books.problems {
    new = body(problem, ["id", "is_written_off", "expected_at_write_off", "credited_at_write_off"])
    expect add_at("/problems", json.encode(new)) == problem.id
    if problem.is_written_off { write_off(problem.id) }
  }

  for each in books.replacements {
    path = "/problems/{each.problem_id}/replacements"
    expect add_at(path, json.encode(body(each, ["id", "problem_id"]))) == each.id
  }

  for invoice in books.invoices {
    own = books.invoice_lines.filter(line => line.invoice_id == invoice.id)
    lines = own.map(line => body(line, ["invoice_id"]))
    expect add_at("/invoices", with_lines(body(invoice, ["id"]), lines)) == invoice.id
  }

  for note in books.credit_notes {
    own = books.credit_lines.filter(line => line.credit_note_id == note.id)
    lines = own.map(line => body(line, ["credit_note_id"]))
    expect add_at("/credit-notes", with_lines(body(note, ["id"]), lines)) == note.id
  }
}

fn expect_reports_of(books: Books) {
  var reminders = List<Reminder>()
  for at, name in ["one", "two"] {
    id = at + 1
    account = statement.of(random_books.of_supplier(books, id))
    expect admin().get("/suppliers/{id}/statement").body == json.encode(account)
    if account.problems.last() is some(entry) {
      expect steps.entry(entry.problem.value.id).body == json.encode(entry)
    }

    if reminder.prepare(Supplier { id, name }, account) is some(prepared) {
      expect admin().get("/suppliers/{id}/reminder").body == json.encode(prepared)
      reminders.push(prepared)
    }
  }

  expect admin().get("/reminders").json_at("items") == json.encode(reminders)
}

test "the database gives the same reports as the whole books do" (seed: u64) {
  set_time_limit(120s)
  var books = Draw { seed, day_count: 30 }.any_books()
  with_server(() => {
    enter(books)
    expect_reports_of(books)

    // Deleting a row takes with it what belongs to it.
    if books.replacements.pop() is some(last) { delete("/replacements/{last.id}") }
    if books.problems.pop() is some(last) { delete("/problems/{last.id}") }
    if books.invoices.pop() is some(last) { delete("/invoices/{last.id}") }
    if books.credit_notes.pop() is some(last) { delete("/credit-notes/{last.id}") }
    expect_reports_of(books)
  })
}

// ## Access

test "only a manager hands out tokens, and a new token ends the last one" {
  with_server(() => {
    chef = hire("ann", "kitchen")
    expect chef.get("/suppliers").status() == 200 and anonymous().get("/suppliers").status() == 401
    expect hire("bo", "bookkeeper").post("/accounts/2/token", "").status() == 403
    expect admin().get("/accounts").text_at("items.1.name") == "ann"
    expect admin().post("/accounts/2/token", "").status() == 201
    expect chef.get("/suppliers").status() == 401
  })
}

fn set_up_team(name: Str) -> Customer {
  (bookkeeper, chef) = (hire("{name} books", "bookkeeper"), hire("{name} chef", "kitchen"))
  supplier_id = post_as(chef, NewSupplier { name }).int_at("id")
  sizes = Sizes { kilos_per_crate: 6 }
  product_id =
    post_as(chef, NewProduct { supplier_id, name: "Tomates", unit: :kilo, sizes }).int_at("id")
  _ = chef.put("/products/{product_id}/sizes", `{"kilos_per_crate":6,"average_piece_kilos":0.1}`)
  id = post_as(chef, NewProblem { ..spoiled_tomatoes, product_id }).int_at("id")
  _ = post_as(chef, one_crate_on_tuesday(id))
  _ = post_as(bookkeeper, NewInvoice {
    ..weeks_invoice(Line { ..full_line, product_id }),
    supplier_id,
  })

  credit = Refund { ..cheap_refund, product_id, amount: 9 }
  _ = post_as(bookkeeper, NewCreditNote { ..weeks_credit_note(credit), supplier_id })
  Customer {
    people: [bookkeeper, chef],
    staff: [admin()],
    staff_only: ["/accounts/*"],
    never_changes: [
      ([chef], "select * from invoice"),
      ([chef], "select * from invoice_line"),
      ([chef], "select * from credit_note"),
      ([chef], "select * from credit_line"),
    ],
    refused: [(chef, "PUT DELETE /problems/:id/write-off")],
  }
}

// This finds each route by itself, including any that's added later.
test "no route lets in a stranger, or lets the kitchen change the bookkeeper's papers" {
  set_time_limit(5m)
  access_test.run(with_server, set_up_team, [:shared("/*")], read_rows: test_db.rows)
}
