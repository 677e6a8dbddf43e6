// These tests run the real server beside an empty database, on a simulated network and clock. The
// clock starts on 2027-03-01.
import json
import keys { FakeKeys }
import server/db { Schema }
import server/scenarios { TestClient, anonymous, as_user }
import server/test_db

with scenarios

// The test database accepts any client, so its password is empty.
with Keys, KeyChecks =
  FakeKeys.with_keys([("DATABASE_URL", "".bytes), ("ADMIN_TOKEN", admin_token.bytes)])

fn with_server(scene: fn()) { test_db.run(main, database.Migrations.steps, scene) }

const admin_token: Str = "the admin's token for tests"

fn with_token(name: Str, token: Str) -> TestClient {
  as_user(name).with_header("authorization", "Bearer {token}")
}

fn admin() -> TestClient { with_token("admin", admin_token) }

// Adds a row as the admin, and returns its id.
fn add(path: Str, body: Str) -> Int {
  reply = admin().post(path, body)
  expect reply.status() == 201
  reply.int_at("id")
}

fn hire(name: Str, role: Str) -> TestClient {
  id = add("/accounts", json.object().put("name", name).put("role", role).finish())
  with_token(name, admin().post("/accounts/{id}/token", "").text_at("token"))
}

test "only a manager hands out tokens, and a new token ends the last one" {
  with_server(() => {
    chef = hire("ann", "kitchen")
    expect chef.get("/suppliers").status() == 200 and anonymous().get("/suppliers").status() == 401
    expect hire("bo", "bookkeeper").post("/accounts/2/token", "").status() == 403
    expect admin().get("/accounts").text_at("items.1.name") == "ann"
    expect admin().post("/accounts/2/token", "").status() == 201
    expect chef.get("/suppliers").status() == 401
  })
}

test "a supplier is added once, however its name is typed" {
  with_server(() => {
    _ = add("/suppliers", `{"name":"Primeurs Émile"}`)
    expect admin().post("/suppliers", `{"name":"primeurs émile"}`).status() == 409
    expect admin().get("/suppliers").json_at("items") == `[{"id":1,"name":"Primeurs Émile"}]`
  })
}
