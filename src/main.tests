// These tests run the real server beside an empty database, on a simulated network and clock.
import json
import keys { FakeKeys }
import server/db { Schema }
import server/scenarios { Reply, TestClient, anonymous, as_user }
import server/test_db

with scenarios

const admin_token: Str = "the admin's token for tests"

// The test database accepts any client, so its password is empty.
with Keys, KeyChecks =
  FakeKeys.with_keys([("DATABASE_URL", "".bytes), ("ADMIN_TOKEN", admin_token.bytes)])

fn with_server(scene: fn()) { test_db.run(main, database.Migrations.steps, scene) }

fn with_token(name: Str, token: Str) -> TestClient {
  as_user(name).with_header("authorization", "Bearer {token}")
}

fn chief() -> TestClient { with_token("chief", admin_token) }

// Returns the id of what a request made.
fn created(reply: Reply) -> Int {
  expect reply.status() == 201
  reply.int_at("id")
}

// ## Accounts

fn hire(name: Str, role: Role) -> TestClient {
  body = json.object().put("name", name).put("role", role.name).finish()
  id = created(chief().post("/accounts", body))
  with_token(name, chief().post("/accounts/{id}/token", "").text_at("token"))
}

test "only a chief hands out tokens, and a new token ends the last one" {
  with_server(() => {
    (ann, bo) = (hire("ann", :chief), hire("bo", :watch_officer))
    expect ann.get("/accounts").text_at("items.1.role") == "watch_officer"
    expect anonymous().get("/accounts").status() == 401
    expect bo.post("/accounts/1/token", "").status() == 403
    expect chief().post("/accounts/1/token", "").status() == 201
    expect ann.get("/accounts").status() == 401
  })
}

test "a removed account can't sign in" {
  with_server(() => {
    ann = hire("ann", :chief)
    expect chief().delete("/accounts/1").status() == 204
    expect ann.get("/accounts").status() == 401
    expect chief().delete("/accounts/1").status() == 404
  })
}

// ## Levels

// A flight's standby period is from 15 minutes before its time until 15 minutes after.
fn level_body(vehicles: Int, water: Int, foam: Int) -> Text {
  json.object()
    .put("vehicles", vehicles)
    .put("water_liters", water)
    .put("foam_liters", foam)
    .put("standby_minutes_before", 15)
    .put("standby_minutes_after", 15)
    .finish()
}

fn set_level(category: Int, vehicles: Int, water: Int, foam: Int) {
  expect chief().put("/levels/{category}", level_body(vehicles, water, foam)).status() == 200
}

test "the chief sets and replaces a level, and the others only read it" {
  with_server(() => {
    officer = hire("olga", :watch_officer)
    set_level(7, 1, 1, 1)
    set_level(7, 2, 12_100, 726)
    expect officer.put("/levels/7", level_body(0, 0, 0)).status() == 403
    expect officer.get("/levels").json_at("items")
      == `[{"category":7,"vehicles":2,"water_liters":12100,"foam_liters":726,`
        + `"standby_minutes_before":15,"standby_minutes_after":15}]`
  })
}

test "a level can't be negative, or have a standby period that misses the flight" {
  with_server(() => {
    expect chief().put("/levels/7", level_body(2, -1, 726)).status() == 400
    ends_early = level_body(2, 1, 1).replace(`after":15`, `after":0`)
    expect chief().put("/levels/7", ends_early).status() == 400
    expect chief().get("/levels").int_at("items.size") == 0
  })
}
