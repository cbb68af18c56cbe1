// Starts the server for the tests in src/scenes, and has the tests that go through every route.
import keys { FakeKeys }
import sql
import server/access_test { Customer }
import server/db { Schema }
import server/request_search
import server/scenarios
import server/test_db
import ./scenes/helpers/replies { created }
import ./scenes/helpers/requests {
  add_firefighter, add_vehicle, admin_token, book, flight_body, hire, import_flights, post_crew,
  post_outage, post_shift, set_level,
}
import ./scenes/helpers/stations { open_station }
import ./scenes/helpers/times { ending, span }

with scenarios

// Runs a scene against the real server and an empty database, on a simulated network and clock.
pub fn with_server(scene: fn()) {
  with Keys, KeyChecks = fake_keys() { test_db.run(main, database.Migrations.steps, scene) }
}

// The same, on a database in which an earlier version ran `steps` and saved some rows.
pub fn with_old_database(steps: [db.Step], inserts: Sql, scene: fn()) {
  with Keys, KeyChecks = fake_keys() { test_db.run(main, steps, inserts: [inserts], scene) }
}

// The test database accepts any client, so its password is empty.
fn fake_keys() -> FakeKeys {
  FakeKeys.with_keys([("DATABASE_URL", "".bytes), ("ADMIN_TOKEN", admin_token.bytes)])
}

// ## Every route

// Sends each kind of request once, so that the tests below have one that works to start from.
fn set_up_staff(name: Str) -> Customer {
  boss = hire("{name} chief", :chief)
  (scheduler, mechanic, officer) = (
    hire("{name} scheduler", :scheduler),
    hire("{name} mechanic", :mechanic),
    hire("{name} officer", :watch_officer),
  )

  set_level(7, 1, 6000, 400)
  vehicle = add_vehicle("{name} crash", 6000, 400, ["driver"])
  firefighter = add_firefighter("{name} driver", ["driver"])
  _ = created(post_shift(officer, firefighter, "06:00", "18:00"))
  relief = add_firefighter("{name} relief", ["driver"])
  expect post_crew(officer, vehicle, [firefighter, relief], "06:00", "18:00").status() == 201
  _ = created(post_outage(mechanic, vehicle, "17:00"))
  _ = created(scheduler.post("/flights", flight_body("{name} 1", "10:00", 7)))
  expect import_flights([flight_body("{name} 2", "11:00", 7)]).status() == 200
  service = created(book(mechanic, "/vehicles/{vehicle}", "07:00", "08:00"))
  expect mechanic.patch("/bookings/{service}", ending("08:30")).status() == 200
  _ = created(book(officer, "/firefighters/{firefighter}", "07:00", "08:00"))
  for report in [
    "/assignments",
    "/coverage",
    "/shortfalls",
    "/vehicles/{vehicle}/windows",
    "/firefighters/{firefighter}/windows",
  ] {
    expect boss.get("{report}?{span("05:00", "19:00")}").status() == 200
  }

  Customer {
    people: [boss, officer, mechanic, scheduler],
    never_changes: [
      ([officer, mechanic, scheduler], "select id, name, role, token_hash::text from account"),
      ([officer, mechanic, scheduler], "select * from level"),
      ([officer, mechanic, scheduler], "select vehicle::text from vehicle"),
      ([officer, scheduler], "select * from outage"),
      ([officer, scheduler], "select * from booking where vehicle_id is not null"),
      ([mechanic, scheduler], "select firefighter::text from firefighter"),
      ([mechanic, scheduler], "select * from shift"),
      ([mechanic, scheduler], "select * from posting"),
      ([mechanic, scheduler], "select * from booking where firefighter_id is not null"),
      ([officer, mechanic], "select * from flight"),
    ],
  }
}

// This finds each route by itself, including any that's added later.
test "no route lets one trade change another's records" {
  set_time_limit(5m)
  access_test.run(with_server, set_up_staff, [:shared("/*")], read_rows: test_db.rows)
}

// A route that refused everyone but the chief would pass the test above.
test "each trade can make, change and remove its own records" {
  with_server(() => {
    open_station()
    (scheduler, mechanic, officer) =
      (hire("sam", :scheduler), hire("mo", :mechanic), hire("olga", :watch_officer))
    flight = created(scheduler.post("/flights", flight_body("AB 1", "10:00", 7)))
    outage = created(post_outage(mechanic, 1, "08:00"))
    recruit = created(officer.post("/firefighters", `{"name":"Ann","qualifications":[]}`))
    shift = created(post_shift(officer, recruit, "08:00", "12:00"))
    expect scheduler.post("/flights/import", `{"flights":[]}`).status() == 200
    for (client, path, change) in [
      (scheduler, "/flights/{flight}", flight_body("AB 1", "11:00", 9)),
      (mechanic, "/outages/{outage}", ending("09:00")),
      (officer, "/shifts/{shift}", ending("09:00")),
      (officer, "/firefighters/{recruit}", `{"name":"Anne"}`),
    ] {
      expect client.patch(path, change).status() == 200
      expect client.delete(path).status() == 204
    }
  })
}

test "no generated request panics or gets a 500" (seed: request_search.Seed) {
  set_time_limit(5m)
  request_search.run(with_server, seed, set_up_staff)
}
