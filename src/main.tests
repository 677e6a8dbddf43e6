// These tests run the real server beside an empty database, on a simulated network and clock. The
// clock starts on 2027-03-01.
import json
import keys { FakeKeys }
import server/db { Schema }
import server/scenarios { TestClient, anonymous, as_user }
import server/test_db

with scenarios

// The test database accepts any client, so its password is empty.
with Keys, KeyChecks =
  FakeKeys.with_keys([("DATABASE_URL", "".bytes), ("ADMIN_TOKEN", admin_token.bytes)])

fn with_server(scene: fn()) { test_db.run(main, database.Migrations.steps, scene) }

const admin_token: Str = "the admin's token for tests"

fn with_token(name: Str, token: Str) -> TestClient {
  as_user(name).with_header("authorization", "Bearer {token}")
}

fn admin() -> TestClient { with_token("admin", admin_token) }

// Adds a row as the admin, and returns its id.
fn add(path: Str, body: Str) -> Int {
  reply = admin().post(path, body)
  expect reply.status() == 201
  reply.int_at("id")
}

fn hire(name: Str, role: Str) -> TestClient {
  id = add("/accounts", json.object().put("name", name).put("role", role).finish())
  with_token(name, admin().post("/accounts/{id}/token", "").text_at("token"))
}

test "only a manager hands out tokens, and a new token ends the last one" {
  with_server(() => {
    chef = hire("ann", "kitchen")
    expect chef.get("/suppliers").status() == 200 and anonymous().get("/suppliers").status() == 401
    expect hire("bo", "bookkeeper").post("/accounts/2/token", "").status() == 403
    expect admin().get("/accounts").text_at("items.1.name") == "ann"
    expect admin().post("/accounts/2/token", "").status() == 201
    expect chef.get("/suppliers").status() == 401
  })
}

test "a supplier is added once, however its name is typed" {
  with_server(() => {
    _ = add("/suppliers", `{"name":"Primeurs Émile"}`)
    expect admin().post("/suppliers", `{"name":"primeurs émile"}`).status() == 409
    expect admin().get("/suppliers").json_at("items") == `[{"id":1,"name":"Primeurs Émile"}]`
  })
}

// Supplier 1 sells tomatoes, which are product 1, and melons, which are product 2. Supplier 2 sells
// eggs, which are product 3.
fn with_products(scene: fn()) {
  with_server(() => {
    _ = add("/suppliers", `{"name":"Primeurs Émile"}`)
    _ = add("/suppliers", `{"name":"Ferme du Vexin"}`)
    for product in [
      `{"supplier_id":1,"name":"Tomates","unit":"kilo","sizes":{"kilos_per_crate":6}}`,
      `{"supplier_id":1,"name":"Melons","unit":"kilo","sizes":{"average_piece_kilos":1.2}}`,
      `{"supplier_id":2,"name":"Œufs","unit":"piece","sizes":{"pieces_per_crate":180}}`,
    ] {
      _ = add("/products", product)
    }

    scene()
  })
}

test "a product belongs to one supplier, and is added once" {
  with_products(() => {
    expect admin().post("/products", `{"supplier_id":1,"name":"MELONS","unit":"piece"}`).status()
      == 409
    expect admin().post("/products", `{"supplier_id":9,"name":"Melons","unit":"piece"}`).status()
      == 404
    _ = add("/products", `{"supplier_id":2,"name":"Melons","unit":"piece"}`)
    listed = admin().get("/products?supplier_id=2")
    expect listed.int_at("items.size") == 2
      and listed.int_at("items.0.sizes.pieces_per_crate") == 180
  })
}

test "sizes can be added, but a crate only changes as a correction" {
  with_products(() => {
    path = "/products/1/sizes"
    expect admin().put(path, `{"kilos_per_crate":6,"average_piece_kilos":0.1}`).status() == 204
    expect admin().put(path, `{"kilos_per_crate":6}`).contains("unit_dropped")
    expect admin()
        .put(path, `{"kilos_per_crate":6,"average_piece_kilos":0.1,"pieces_per_crate":9}`)
        .status()
      == 400

    smaller = `{"kilos_per_crate":5,"average_piece_kilos":0.1}`
    expect admin().put(path, smaller).contains("crate_changed")
    expect admin().put("{path}?is_correction=true", smaller).status() == 204
    expect admin().get("/products").json_at("items.0.sizes.kilos_per_crate") == "5.000"
  })
}
