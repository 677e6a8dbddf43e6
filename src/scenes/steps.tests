// How the tests in this folder call the server, and what their scenes begin with. Each runs the
// real server beside an empty database, on a simulated network and clock that starts on 2027-03-01.
import json { Json }
import keys { FakeKeys }
import server/scenarios { Reply, TestClient, as_user }
import ../main { with_server }
import ../units { Sizes }
import ./bodies {
  Body, NewInvoice, NewProblem, NewProduct, NewSupplier, Period, bass, eggs, line, melons, tomatoes,
}

// ## Callers

const admin_token: Str = "the admin's token for tests"

// The test database accepts any client, so its password is empty.
pub fn server_keys() -> FakeKeys {
  FakeKeys.with_keys([("DATABASE_URL", "".bytes), ("ADMIN_TOKEN", admin_token.bytes)])
}

fn with_token(name: Str, token: Str) -> TestClient {
  as_user(name).with_header("authorization", "Bearer {token}")
}

pub fn admin() -> TestClient { with_token("admin", admin_token) }

pub fn hire(name: Str, role: Str) -> TestClient {
  id = add_at("/accounts", json.object().put("name", name).put("role", role).finish())
  with_token(name, admin().post("/accounts/{id}/token", "").text_at("token"))
}

// ## Changing the books
// Those that name no caller are the admin's. All but `post` and `post_as` have to succeed.

pub fn post_as<T: Body + Json>(caller: TestClient, body: T) -> Reply {
  caller.post(body.path(), json.encode(body))
}

pub fn post<T: Body + Json>(body: T) -> Reply { post_as(admin(), body) }

// These two return the new row's id.
pub fn add<T: Body + Json>(body: T) -> Int { add_at(body.path(), json.encode(body)) }

pub fn add_at(path: Str, body: Str) -> Int {
  reply = admin().post(path, body)
  expect reply.status() == 201
  reply.int_at("id")
}

pub fn delete(path: Str) { expect admin().delete(path).status() == 204 }

// Adds the problem, and an invoice for its day that bills its whole order. Returns the problem's
// id.
pub fn add_billed(noted: NewProblem, price: F64 = 18) -> Int {
  id = add(noted)
  _ = add(NewInvoice {
    number: "For problem {id}",
    days: Period { first: noted.day, last: noted.day },
    lines: [line(noted.ordered, price, ordered: none, noted.unit, noted.product_id)],
  })

  id
}

pub fn write_off(id: Int) {
  expect admin().put("/problems/{id}/write-off", "").status() == 204
}

// ## Reading the reports
// The statement and the reminder are supplier 1's.

pub fn entry(id: Int) -> Reply { admin().get("/problems/{id}") }

// A problem's status, and what it's owed.
pub fn standing(id: Int) -> Text { "{entry(id).text_at("status")} {entry(id).json_at("owed")}" }

// The same, and whether that's an estimate.
pub fn verdict(id: Int) -> Text {
  "{standing(id)} {if entry(id).json_at("is_estimate") == "true" { "estimate" } else { "exact" }}"
}

pub fn get_statement() -> Reply { admin().get("/suppliers/1/statement") }

pub fn listed_as(status: Str) -> Reply { admin().get("/suppliers/1/statement?status={status}") }

pub fn get_reminder() -> Reply { admin().get("/suppliers/1/reminder") }

// ## Scenes

// Supplier 1 has no products yet.
pub fn with_supplier(scene: fn()) {
  with_server(() => {
    _ = add(NewSupplier { name: "Primeurs Émile" })
    scene()
  })
}

// Supplier 1 only sells tomatoes, by the crate.
pub fn with_tomatoes(scene: fn()) {
  with_supplier(() => {
    expect add(NewProduct { name: "Tomates" }) == tomatoes
    scene()
  })
}

// Supplier 1 sells tomatoes and melons, and supplier 2 sells eggs.
pub fn with_products(scene: fn()) {
  with_supplier(() => {
    supplier_id = add(NewSupplier { name: "Ferme du Vexin" })
    expect [
      NewProduct { name: "Tomates", unit: :kilo, sizes: Sizes { kilos_per_crate: 6 } },
      NewProduct { name: "Melons", unit: :kilo, sizes: Sizes { average_piece_kilos: 1.2 } },
      NewProduct {
        supplier_id,
        name: "Œufs",
        unit: :piece,
        sizes: Sizes { pieces_per_crate: 180 },
      },
    ].map(each => add(each)) == [tomatoes, melons, eggs]

    scene()
  })
}

// Supplier 1 sells bass too.
pub fn with_bass(scene: fn()) {
  with_products(() => {
    sizes = Sizes { average_piece_kilos: 1.2 }
    expect add(NewProduct { name: "Bar", unit: :piece, sizes }) == bass
    scene()
  })
}
