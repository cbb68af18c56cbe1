// These tests run the real server beside an empty database, on a simulated network and clock.
import json
import keys { FakeKeys }
import random
import sql
import tasks
import server/access_test { Customer }
import server/db { Schema }
import server/request_search
import server/scenarios { kill, start }
import server/test_db
import ./audit
import ./logbook
import ./period { Period }
import ./scenes/helpers/replies { amounts, created, expect_refusal, ints_in, periods_in }
import ./scenes/helpers/requests {
  add_firefighter, add_flight, add_on_day_shift, add_vehicle, admin_token, book, chief,
  crews_of_the_day, flight_body, hire, import_flights, post_crew, post_outage, post_shift, reported,
  set_level, short_flights, windows_of,
}
import ./scenes/helpers/stations { open_station }
import ./scenes/helpers/times { at, ending, span, starting }

with scenarios

// Runs a scene against the real server and an empty database, on a simulated network and clock.
pub fn with_server(scene: fn()) {
  with Keys, KeyChecks = fake_keys() { test_db.run(main, database.Migrations.steps, scene) }
}

// The same, on a database in which an earlier version ran `steps` and saved some rows.
pub fn with_old_database(steps: [db.Step], inserts: Sql, scene: fn()) {
  with Keys, KeyChecks = fake_keys() { test_db.run(main, steps, inserts: [inserts], scene) }
}

// The test database accepts any client, so its password is empty.
fn fake_keys() -> FakeKeys {
  FakeKeys.with_keys([("DATABASE_URL", "".bytes), ("ADMIN_TOKEN", admin_token.bytes)])
}

// ## Windows

test "windows avoid the flights that need everyone, and are long enough for the job" {
  with_server(() => {
    open_station()
    _ = (
      add_flight("AB 1", "08:00", 7),
      add_flight("AB 2", "10:00", 9),
      add_flight("AB 3", "11:30", 9),
    )
    expect windows_of("/vehicles/1") == ["05:00-09:45", "10:15-11:15", "11:45-19:00"]
    expect windows_of("/firefighters/1") == ["06:00-09:45", "10:15-11:15", "11:45-18:00"]
    expect windows_of("/vehicles/1", "&minutes=60").size == 3
    expect windows_of("/vehicles/1", "&minutes=61") == ["05:00-09:45", "11:45-19:00"]
    expect windows_of("/vehicles/1", "&minutes={Int.max_value()}").is_empty()
    for path in ["/vehicles/4", "/firefighters/4"] {
      expect chief().get("{path}/windows?{span("05:00", "19:00")}").status() == 404
    }
  })
}

test "no window is offered in a standby period that turns short after the search ends" {
  with_server(() => {
    open_station()
    _ = add_flight("AB 1", "10:00", 7)
    before_it = "/vehicles/1/windows?{span("09:00", "09:46")}"
    expect periods_in(chief().get(before_it)) == ["09:00-09:46"]
    for vehicle in [2, 3] { _ = created(post_outage(chief(), vehicle, "10:14")) }
    expect periods_in(chief().get(before_it)) == ["09:00-09:45"]
  })
}

// ## Bookings

test "a booking has to lie inside a window, and uses it up" {
  with_server(() => {
    open_station()
    _ = (add_flight("AB 1", "08:00", 7), add_flight("AB 2", "10:00", 9))
    expect book(chief(), "/vehicles/1", "07:00", "09:46").text_at("code") == "no_window"
    expect book(chief(), "/vehicles/1", "09:00", "07:00").status() == 400
    expect book(chief(), "/vehicles/4", "07:00", "09:00").status() == 404
    id = created(book(chief(), "/vehicles/1", "07:00", "09:45"))
    expect short_flights().is_empty()
    expect book(chief(), "/vehicles/1", "09:00", "09:30").status() == 409
    expect windows_of("/vehicles/2") == ["05:00-07:45", "08:15-09:45", "10:15-19:00"]

    // Two vehicles need only two drivers.
    _ = created(book(chief(), "/firefighters/3", "07:00", "09:00"))
    expect book(chief(), "/firefighters/1", "07:00", "09:00").status() == 409

    expect chief().delete("/bookings/{id}").status() == 204
    expect windows_of("/vehicles/2") == ["05:00-09:45", "10:15-19:00"]
  })
}

test "each trade makes and cancels only its own bookings" {
  with_server(() => {
    open_station()
    (mechanic, officer) = (hire("mo", :mechanic), hire("olga", :watch_officer))
    expect book(officer, "/vehicles/1", "07:00", "08:00").status() == 403
    expect book(mechanic, "/firefighters/1", "07:00", "08:00").status() == 403
    service = created(book(mechanic, "/vehicles/1", "07:00", "08:00"))
    training = created(book(officer, "/firefighters/1", "07:00", "08:00"))
    expect officer.delete("/bookings/{service}").status() == 403
    expect mechanic.delete("/bookings/{training}").status() == 403
    expect mechanic.delete("/bookings/{service}").status() == 204
    expect officer.delete("/bookings/{training}").status() == 204
  })
}

test "of three bookings at once that are each safe alone, only one is taken" {
  with_server(() => {
    open_station()
    _ = add_flight("AB 1", "10:00", 7)
    kind = each("vehicles", "firefighters")
    statuses = tasks.map_index(3, n => book(chief(), "/{kind}/{n + 1}", "09:00", "11:00").status())
    expect statuses.sorted() == [201, 409, 409]
    expect short_flights().is_empty()
  })
}

test "a truck and a firefighter who can each be spared aren't both booked at once" {
  with_server(() => {
    // Either truck will do, but each has its own driver.
    set_level(5, 1, 6000, 400)
    for make in ["panther", "striker"] {
      _ = add_vehicle(make, 6000, 400, [make])
      _ = add_on_day_shift("{make} driver", [make])
    }

    _ = add_flight("AB 1", "10:00", 5)
    callers = [
      (hire("mo", :mechanic), "/vehicles/1"),
      (hire("olga", :watch_officer), "/firefighters/2"),
    ]
    for (_, path) in callers { expect windows_of(path).size == 1 }
    statuses = simulate(only: [], () => {
      tasks.map(callers, ((client, path)) => book(client, path, "09:00", "11:00").status())
    })

    expect statuses.sorted() == [201, 409]
    expect chief().get("/bookings").int_at("items.size") == 1
    expect short_flights().is_empty()
  })
}

test "a retry doesn't book twice, even if a reply is lost" {
  with_server(() => {
    open_station()
    client = chief().with_header("idempotency-key", "k")
    _ = simulate(only: [:lost_reply], () => book(client, "/vehicles/1", "09:00", "11:00"))
    expect book(client, "/vehicles/1", "09:00", "11:00").status() == 201
    expect chief().get("/bookings").int_at("items.size") == 1
  })
}

test "a retry that comes while the booking is being checked gets the same reply" {
  with_server(() => {
    open_station()
    client = chief().with_header("idempotency-key", "k")
    replies = simulate(only: [], () => {
      tasks.map_index(2, _ => book(client, "/vehicles/1", "09:00", "11:00"))
    })

    expect replies.map(reply => reply.status()) == [201, 201]
    for reply in replies {
      expect chief().get("/bookings").json_at("items") == "[{reply.body}]"
    }
  })
}

test "a truck that's removed while its booking is being checked leaves no booking" {
  with_server(() => {
    open_station()
    statuses = simulate(only: [], () => {
      tasks.map_index(2, n => match n {
        0 => book(chief(), "/vehicles/1", "09:00", "11:00").status()
        else => chief().delete("/vehicles/1").status()
      })
    })

    expect statuses == [201, 204] or statuses == [404, 204]
    expect chief().get("/bookings").int_at("items.size") == 0
  })
}

test "a booking outlasts a restart, and a later breakdown shows as a shortfall" {
  with_server(() => {
    open_station()
    _ = add_flight("AB 1", "10:00", 7)
    id = created(book(chief(), "/vehicles/1", "09:00", "11:00"))
    kill()
    start([])
    _ = created(post_outage(chief(), 2, "08:00"))
    expect short_flights() == ["AB 1"]
    expect chief().get("/bookings?from={at("10:00")}").int_at("items.0.id") == id
    expect chief().delete("/bookings/{id}").status() == 204
    expect short_flights().is_empty()
  })
}

// ## Postings

// These are the ids in `open_posted_station`.
const crash_1 = 1
const crash_2 = 2
const reserve = 3
const ada = 1
const ben = 2
const cal = 3
const dee = 4
const eve = 5

// Ada and Ben are posted to Crash 1, and Cal and Dee to Crash 2. The flight at 09:00 takes one
// vehicle, and the one at 10:00 takes two.
fn open_posted_station() {
  set_level(5, 1, 5000, 300)
  set_level(7, 2, 12_000, 700)
  set_level(9, 3, 24_000, 1400)
  _ = add_vehicle("Crash 1", 9000, 600, ["driver", "turret"])
  _ = add_vehicle("Crash 2", 6000, 400, ["driver", "turret"])
  _ = add_vehicle("Reserve", 12_000, 800, ["driver", "turret"])
  for id in [
    add_firefighter("Ada", ["driver"]),
    add_firefighter("Ben", ["turret"]),
    add_firefighter("Cal", ["driver"]),
    add_firefighter("Dee", ["driver", "turret"]),
    add_firefighter("Eve", ["turret"]),
  ] {
    _ = created(post_shift(chief(), id, "06:00", "18:00"))
  }

  expect post_crew(chief(), crash_1, [ada, ben], "06:00", "18:00").status() == 201
  expect post_crew(chief(), crash_2, [cal, dee], "06:00", "18:00").status() == 201
  _ = (add_flight("AB 5", "09:00", 5), add_flight("AB 7", "10:00", 7))
}

fn everyone_posted() -> List<Int> { ints_in(chief().get("/postings"), "firefighter_id") }

test "a crew is posted all or none, and their postings may meet but not overlap" {
  with_server(() => {
    open_posted_station()
    officer = hire("olga", :watch_officer)
    early = post_crew(officer, reserve, [eve, ada], "17:00", "19:00")
    expect_refusal(early, "already_posted", "Ada (firefighter 1) is already posted in that period.")
    expect everyone_posted() == [ada, ben, cal, dee]

    saved = post_crew(officer, reserve, [eve, ada], "18:00", "19:00")
    expect saved.status() == 201 and ints_in(saved, "firefighter_id") == [eve, ada]
    id = saved.int_at("items.1.id")
    expect saved.json_at("items.1")
      == json.object()
        .put("id", id)
        .put("vehicle_id", reserve)
        .put("firefighter_id", ada)
        .put("starts_at", at("18:00"))
        .put("ends_at", at("19:00"))
        .finish()
    expect officer.get("/postings?from={at("18:00")}").json_at("items") == saved.json_at("items")

    sooner = starting("17:59")
    expect_refusal(officer.patch("/postings/{id}", sooner), "already_posted", "Ada")
    expect officer.patch("/postings/{id}", ending("18:00")).status() == 400
    expect officer.patch("/postings/{id}", `{"vehicle_id":1}`).status() == 400
    expect officer.patch("/postings/{id}", `{"ends_at":"2099-01-01T00:00:00Z"}`).status() == 200
    expect ints_in(officer.get("/postings?from=2098-01-01T00:00:00Z"), "id") == [id]
    expect officer.delete("/postings/{id}").status() == 204
    expect officer.delete("/postings/{id}").status() == 404
    expect officer.patch("/postings/{id}", sooner).status() == 404
  })
}

test "a posting needs a watch officer, a period, and people who are known and qualified" {
  with_server(() => {
    open_posted_station()
    (mechanic, flo) = (hire("mo", :mechanic), add_firefighter("Flo", ["hose"]))
    unqualified = post_crew(chief(), reserve, [ada, flo], "17:00", "19:00")
    expect_refusal(unqualified, "not_qualified", "Flo")
    expect post_crew(chief(), 99, [eve], "18:00", "19:00").status() == 404
    expect post_crew(chief(), reserve, [eve, flo, 99], "18:00", "19:00").status() == 404
    expect post_crew(chief(), reserve, [], "18:00", "19:00").status() == 400
    expect post_crew(chief(), reserve, [eve, eve], "18:00", "19:00").status() == 400
    expect post_crew(chief(), reserve, [eve], "18:00", "18:00").status() == 400
    expect post_crew(mechanic, reserve, [eve], "18:00", "19:00").status() == 403
    expect ints_in(mechanic.get("/postings"), "firefighter_id") == [ada, ben, cal, dee]
  })
}

test "up to 100 people are posted at a time, however few seats there are" {
  with_server(() => {
    vehicle = add_vehicle("Crash 1", 1, 1, ["driver"])
    crew = List.filled_by(101, n => add_firefighter("Driver {n}", ["driver"]))
    expect post_crew(chief(), vehicle, crew, "06:00", "18:00").status() == 400
    expect post_crew(chief(), vehicle, crew[1..], "06:00", "18:00").int_at("items.size") == 100
  })
}

test "of two postings at once only one is taken, and each goes with its vehicle or firefighter" {
  with_server(() => {
    open_posted_station()
    replies = simulate(only: [], () => {
      tasks.map([crash_1, reserve], vehicle => post_crew(chief(), vehicle, [eve], "08:00", "09:00"))
    }).sorted_by(reply => reply.status())

    expect replies[0].status() == 201
    expect_refusal(replies[1], "already_posted", "Eve")

    expect chief().delete("/vehicles/{crash_2}").status() == 204
    expect chief().delete("/firefighters/{eve}").status() == 204
    expect everyone_posted() == [ada, ben]
  })
}

test "a database from before postings keeps its records" {
  inserts: Sql = """
    insert into vehicle values (1, 'Crash 1', 6000, 400, array['driver']);
    insert into firefighter values (1, 'Ada', array['driver'])
    """
  with_old_database(database.Migrations.steps[..10], inserts, () => {
    expect chief().get("/firefighters").text_at("items.0.name") == "Ada"
    expect post_crew(chief(), crash_1, [ada], "06:00", "18:00").status() == 201
  })
}

fn one_move(firefighter: Int, from: Int, to: Int) -> Text {
  move = json.object()
    .put("firefighter_id", firefighter)
    .put("from_vehicle_id", from)
    .put("to_vehicle_id", to)
  "[{move.finish()}]"
}

test "posted crews stay put, though the reserve carries more" {
  with_server(() => {
    open_posted_station()
    expect crews_of_the_day() == ["06:00-18:00 1:AB 2:CD"]
    expect reported("/assignments", "protection") == [amounts(2, 15_000, 1000)]
    expect reported("/assignments", "moves") == ["[]"]
    expect reported("/coverage", "lowest") == List.filled(2, amounts(2, 15_000, 1000))
    expect reported("/coverage", "most_moved") == ["0", "0"] and short_flights().is_empty()

    for id in 1..=4 { expect chief().delete("/postings/{id}").status() == 204 }
    expect reported("/assignments", "protection") == [amounts(2, 21_000, 1400)]
  })
}

test "windows can be limited to the times when few enough people would be moved" {
  with_server(() => {
    open_posted_station()
    training = "/firefighters/{ada}"
    expect windows_of(training) == ["06:00-18:00"]
    expect windows_of(training, "&max_moves=1") == ["06:00-18:00"]
    expect windows_of(training, "&max_moves=0") == ["06:00-09:45", "10:15-18:00"]
    expect windows_of(training, "&max_moves=0&minutes=240") == ["10:15-18:00"]

    service = "/vehicles/{crash_1}/windows?{span("06:00", "18:00")}"
    expect periods_in(chief().get("{service}&max_moves=0")) == ["06:00-18:00"]
    for limit in ["-1", "0.5", ""] {
      expect chief().get("{service}&max_moves={limit}").status() == 400
    }
  })
}

test "one person is moved, and only while a flight needs it" {
  with_server(() => {
    open_posted_station()
    _ = created(book(chief(), "/firefighters/{ada}", "08:00", "11:00"))

    // Moving Dee in place of Cal would be as good.
    expect crews_of_the_day() == [
      "06:00-08:00 1:AB 2:CD",
      "08:00-09:45 2:CD",
      "09:45-10:15 1:CB 2:DE",
      "10:15-11:00 2:CD",
      "11:00-18:00 1:AB 2:CD",
    ]
    expect reported("/assignments", "moves")
      == ["[]", "[]", one_move(cal, crash_2, crash_1), "[]", "[]"]
    expect reported("/coverage", "most_moved") == ["0", "1"] and short_flights().is_empty()
  })
}

test "a crew takes the reserve with no move if their truck is broken, or has no seat for them" {
  with_server(() => {
    open_posted_station()
    outage = created(post_outage(chief(), crash_1, "08:00"))
    expect chief().patch("/outages/{outage}", ending("11:00")).status() == 200
    expect crews_of_the_day()
      == ["06:00-08:00 1:AB 2:CD", "08:00-11:00 2:CD 3:AB", "11:00-18:00 1:AB 2:CD"]
    expect reported("/assignments", "protection")[1] == amounts(2, 18_000, 1200)
    expect reported("/assignments", "moves") == ["[]", "[]", "[]"]

    expect chief().patch("/vehicles/{crash_1}", `{"seats":["hose"]}`).status() == 200
    expect everyone_posted() == [ada, ben, cal, dee]
    expect crews_of_the_day() == ["06:00-18:00 2:CD 3:AB"]
    expect reported("/assignments", "moves") == ["[]"]
  })
}

test "a flight that's short anyway gets the most protection, with the fewest moves" {
  with_server(() => {
    open_posted_station()
    _ = add_flight("AB 9", "12:00", 9)
    expect crews_of_the_day()
      == ["06:00-11:45 1:AB 2:CD", "11:45-12:15 1:AB 3:CE", "12:15-18:00 1:AB 2:CD"]
    expect reported("/assignments", "moves") == ["[]", one_move(cal, crash_2, reserve), "[]"]
    expect reported("/shortfalls", "shortfalls.0.provided") == [amounts(2, 21_000, 1400)]
    expect reported("/shortfalls", "shortfalls.0.missing") == [amounts(1, 3000, 0)]
    expect reported("/shortfalls", "most_moved") == ["1"]
  })
}

// ## Drawn airports

test "a drawn airport's reports agree with the model" (seed: u32) {
  set_time_limit(120s)
  with_server(() => {
    var rng = random.new(seed)
    entered = logbook.enter_random_airport(chief(), edit rng)
    for _ in 0..6 {
      audit.check_reports(chief(), entered, entered.random_question(edit rng))
    }
  })
}

test "drawn bookings are taken just when the model allows, and leave no flight short" (seed: u32) {
  set_time_limit(120s)
  with_server(() => {
    var rng = random.new(seed)
    var entered = logbook.enter_random_airport(chief(), edit rng)
    short_before = audit.short_flights(chief())
    for _ in 0..10 {
      booking = entered.random_booking(entered.random_question(edit rng), edit rng)
      expected = if entered.book(booking) { 201 } else { 409 }
      expect booking.send(chief()).status() == expected
    }

    expect audit.short_flights(chief()) == short_before

    // New levels can make a booking unsafe, which the reports then have to show.
    entered.set_levels(chief(), edit rng)
    for _ in 0..3 {
      audit.check_reports(chief(), entered, entered.random_question(edit rng))
    }
  })
}

test "with drawn postings, bookings are taken as before and the reports agree with the model" (
  seed: u32,
) {
  set_time_limit(120s)
  with_server(() => {
    var rng = random.new(seed)
    var entered = logbook.enter_random_airport(chief(), edit rng)
    entered.post_crews(chief(), edit rng)
    for _ in 0..4 {
      asked = entered.random_question(edit rng)
      booking = entered.random_booking(asked, edit rng)
      expected = if entered.book(booking) { 201 } else { 409 }
      expect booking.send(chief()).status() == expected
      audit.check_reports(chief(), entered, asked)
    }
  })
}

test "drawn changes are saved just when the model allows, and leave no more flights short" (
  seed: u32,
) {
  set_time_limit(120s)
  with_server(() => {
    var rng = random.new(seed)
    var entered = logbook.enter_random_airport(chief(), edit rng)
    var bookings = Map<Int, logbook.Booking>()
    for _ in 0..8 {
      booking = entered.random_booking(entered.random_question(edit rng), edit rng)
      if entered.book(booking) { bookings[created(booking.send(chief()))] = booking }
    }

    short_before = audit.short_flights(chief())
    for round in 0..6 {
      if round == 2 {
        expect audit.short_flights(chief()) == short_before

        // This can make a booking unsafe. Any time that it then gives up may change which of two
        // flights gets the crews, as canceling it would.
        entered.set_levels(chief(), edit rng)
      }

      for id, edit booking in bookings {
        period = entered.random_change(booking.period, edit rng)
        expected = entered.change(booking, period)
        expect chief().patch("/bookings/{id}", json.encode(period)).status() == expected
        if expected == 200 { booking.period = period }
        expect json.decode<Period>(chief().patch("/bookings/{id}", `{}`).body) == booking.period
      }
    }

    audit.check_reports(chief(), entered, entered.random_question(edit rng))
  })
}

test "drawn bookings that arrive at once are answered as if they came one at a time" (seed: u32) {
  set_time_limit(120s)
  with_server(() => {
    var rng = random.new(seed)
    entered = logbook.enter_random_airport(chief(), edit rng)
    short_before = audit.short_flights(chief())
    wanted = List.filled_by(4, _ => entered.random_booking(logbook.whole_schedule, edit rng))
    answers = tasks.map(wanted, booking => (booking, booking.send(chief()).status()))
    expect audit.fit_some_order(entered, answers)
    expect audit.short_flights(chief()) == short_before
  })
}

// ## Every route

// Sends each kind of request once, so that the tests below have one that works to start from.
fn set_up_staff(name: Str) -> Customer {
  boss = hire("{name} chief", :chief)
  (scheduler, mechanic, officer) = (
    hire("{name} scheduler", :scheduler),
    hire("{name} mechanic", :mechanic),
    hire("{name} officer", :watch_officer),
  )

  set_level(7, 1, 6000, 400)
  vehicle = add_vehicle("{name} crash", 6000, 400, ["driver"])
  firefighter = add_firefighter("{name} driver", ["driver"])
  _ = created(post_shift(officer, firefighter, "06:00", "18:00"))
  relief = add_firefighter("{name} relief", ["driver"])
  expect post_crew(officer, vehicle, [firefighter, relief], "06:00", "18:00").status() == 201
  _ = created(post_outage(mechanic, vehicle, "17:00"))
  _ = created(scheduler.post("/flights", flight_body("{name} 1", "10:00", 7)))
  expect import_flights([flight_body("{name} 2", "11:00", 7)]).status() == 200
  service = created(book(mechanic, "/vehicles/{vehicle}", "07:00", "08:00"))
  expect mechanic.patch("/bookings/{service}", ending("08:30")).status() == 200
  _ = created(book(officer, "/firefighters/{firefighter}", "07:00", "08:00"))
  for report in [
    "/assignments",
    "/coverage",
    "/shortfalls",
    "/vehicles/{vehicle}/windows",
    "/firefighters/{firefighter}/windows",
  ] {
    expect boss.get("{report}?{span("05:00", "19:00")}").status() == 200
  }

  Customer {
    people: [boss, officer, mechanic, scheduler],
    never_changes: [
      ([officer, mechanic, scheduler], "select id, name, role, token_hash::text from account"),
      ([officer, mechanic, scheduler], "select * from level"),
      ([officer, mechanic, scheduler], "select vehicle::text from vehicle"),
      ([officer, scheduler], "select * from outage"),
      ([officer, scheduler], "select * from booking where vehicle_id is not null"),
      ([mechanic, scheduler], "select firefighter::text from firefighter"),
      ([mechanic, scheduler], "select * from shift"),
      ([mechanic, scheduler], "select * from posting"),
      ([mechanic, scheduler], "select * from booking where firefighter_id is not null"),
      ([officer, mechanic], "select * from flight"),
    ],
  }
}

// This finds each route by itself, including any that's added later.
test "no route lets one trade change another's records" {
  set_time_limit(5m)
  access_test.run(with_server, set_up_staff, [:shared("/*")], read_rows: test_db.rows)
}

// A route that refused everyone but the chief would pass the test above.
test "each trade can make, change and remove its own records" {
  with_server(() => {
    open_station()
    (scheduler, mechanic, officer) =
      (hire("sam", :scheduler), hire("mo", :mechanic), hire("olga", :watch_officer))
    flight = created(scheduler.post("/flights", flight_body("AB 1", "10:00", 7)))
    outage = created(post_outage(mechanic, 1, "08:00"))
    recruit = created(officer.post("/firefighters", `{"name":"Ann","qualifications":[]}`))
    shift = created(post_shift(officer, recruit, "08:00", "12:00"))
    expect scheduler.post("/flights/import", `{"flights":[]}`).status() == 200
    for (client, path, change) in [
      (scheduler, "/flights/{flight}", flight_body("AB 1", "11:00", 9)),
      (mechanic, "/outages/{outage}", ending("09:00")),
      (officer, "/shifts/{shift}", ending("09:00")),
      (officer, "/firefighters/{recruit}", `{"name":"Anne"}`),
    ] {
      expect client.patch(path, change).status() == 200
      expect client.delete(path).status() == 204
    }
  })
}

test "no generated request panics or gets a 500" (seed: request_search.Seed) {
  set_time_limit(5m)
  request_search.run(with_server, seed, set_up_staff)
}
