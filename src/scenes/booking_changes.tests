// Changing a booking's times or its reason.
import json
import sql
import tasks
import server/db { Schema }
import server/scenarios
import ../access { Role }
import ../database
import ../main { with_server, with_old_database }
import ./helpers/replies { amounts, created, periods_in }
import ./helpers/requests {
  add_booking, add_flight, add_on_day_shift, add_outage, add_vehicle, all_bookings, book, chief,
  hire, post_outage, reported, set_level, short_flights, windows_on_shift,
}
import ./helpers/stations { open_station_with_one_driver }
import ./helpers/times { at, ending, lasting, span, starting }

with scenarios

// `open_booked_station` checks that its records get these ids.
const crash_1 = 1
const crash_2 = 2
const reserve = 3
const ada = 1
const pump_test: Str = "/bookings/1"

// The flights at 10:00 and 12:00 take any two vehicles, and Crash 1 is booked from 09:00 to 13:00.
fn open_booked_station() {
  set_level(7, 2, 12_000, 700)
  expect add_vehicle("Crash 1", 9000, 600, ["driver"]) == crash_1
  expect add_vehicle("Crash 2", 6000, 400, ["driver"]) == crash_2
  expect add_vehicle("Reserve", 12_000, 800, ["driver"]) == reserve
  expect add_on_day_shift("Ada", ["driver"]) == ada
  for name in ["Ben", "Cal"] { _ = add_on_day_shift(name, ["driver"]) }

  _ = (add_flight("AB 10", "10:00", 7), add_flight("AB 12", "12:00", 7))
  expect add_booking("/vehicles/{crash_1}", "09:00", "13:00", "pump test") == pump_test
}

fn expect_no_window(path: Str, change: Str) {
  before = chief().get("/bookings").body
  reply = chief().patch(path, change)
  expect reply.status() == 409 and reply.text_at("code") == "no_window"
  expect chief().get("/bookings").body == before
}

// Sets a field of a JSON object to a value that's JSON too.
fn with_field(object: Str, field: Str, value: Str) -> Text {
  var fields = json.decode<Map<Text, json.Tree>>(object)
  fields[field] = json.decode<json.Tree>(value)
  json.encode(fields)
}

// ## What a change may say

test "a booking slips, and the reports go by its new period" {
  with_server(() => {
    open_booked_station()
    reply = chief().patch(pump_test, lasting("09:30", "13:30"))
    expect reply.status() == 200
    expect reply.body
      == json.object()
        .put("id", 1)
        .put("vehicle_id", crash_1)
        .put("starts_at", at("09:30"))
        .put("ends_at", at("13:30"))
        .put("reason", "pump test")
        .finish()
    expect chief().get("/bookings").json_at("items") == "[{reply.body}]"
    expect periods_in(chief().get("/assignments?{span("06:00", "18:00")}"))
      == ["06:00-09:30", "09:30-13:30", "13:30-18:00"]
    expect reported("/assignments", "protection")
      == [amounts(3, 27_000, 1800), amounts(2, 18_000, 1200), amounts(3, 27_000, 1800)]
    expect windows_on_shift(crash_1) == ["06:00-09:30", "13:30-18:00"]
  })
}

test "a change keeps whatever it leaves out" {
  with_server(() => {
    open_booked_station()
    expect chief().patch(pump_test, ending("16:00")).status() == 200
    expect all_bookings() == ["09:00-16:00 pump test"]
    renamed = chief().patch(pump_test, `{"reason":"new pump"}`)
    same = chief().patch(pump_test, `{}`)
    expect same.status() == 200 and same.body == renamed.body
    expect all_bookings() == ["09:00-16:00 new pump"]
  })
}

test "a bad change gets the refusal that a new booking would, and changes nothing" {
  with_server(() => {
    open_booked_station()
    before = chief().get("/bookings").body
    whole = `{"starts_at":"2027-03-02T09:00:00Z","ends_at":"2027-03-02T13:00:00Z","reason":"x"}`
    for (field, value) in [
      ("ends_at", `"2027-03-02T09:00:00Z"`),
      ("starts_at", `"2027-03-02T13:00:00Z"`),
      ("ends_at", `"2027-04-02T09:01:00Z"`),
      ("ends_at", `"+010000-01-01T00:00:01Z"`),
      ("starts_at", "null"),
      ("ends_at", "null"),
      ("reason", "null"),
      ("reason", `""`),
      ("reason", `"\u0000"`),
      ("vehicle_id", "2"),
      ("firefighter_id", "null"),
      ("id", "1"),
      ("period", `{}`),
    ] {
      changed = chief().patch(pump_test, with_field(`{}`, field, value))
      made = chief().post("/firefighters/{ada}/bookings", with_field(whole, field, value))
      expect (field, value, changed.status()) == (field, value, 400)
      expect (field, value, changed.body) == (field, value, made.body)
    }

    for body in ["null", "[]", ""] { expect chief().patch(pump_test, body).status() == 400 }
    expect chief().patch("/bookings/99", `{}`).status() == 404
    expect chief().get("/bookings").body == before
  })
}

test "a booking is changed by whoever may cancel it" {
  with_server(() => {
    open_booked_station()
    course = add_booking("/firefighters/{ada}", "14:00", "16:00", "first aid")
    for (role, on_truck, on_course) in [
      (Role.mechanic, 200, 403),
      (Role.watch_officer, 403, 200),
      (Role.scheduler, 403, 403),
      (Role.chief, 200, 200),
    ] {
      client = hire(role.name, role)
      for change in [json.object().put("reason", role.name).finish(), `{}`] {
        expect client.patch(pump_test, change).status() == on_truck
        expect client.patch(course, change).status() == on_course
      }
    }
  })
}

test "a change is refused for its id, then its caller, then its fields, and then its window" {
  with_server(() => {
    open_station_with_one_driver()
    _ = add_flight("AB 1", "10:00", 1)
    service = add_booking("/vehicles/1", "07:00", "08:00", "tires")
    (officer, mechanic) = (hire("olga", :watch_officer), hire("mo", :mechanic))
    with_no_reason = with_field(ending("11:00"), "reason", `""`)
    for (client, path, change, status) in [
      (officer, "/bookings/99", with_no_reason, 404),
      (officer, service, with_no_reason, 403),
      (mechanic, service, with_no_reason, 400),
      (mechanic, service, ending("11:00"), 409),
    ] {
      reply = client.patch(path, change)
      expect reply.status() == status
      if status == 409 { expect reply.text_at("code") == "no_window" }
      expect all_bookings() == ["07:00-08:00 tires"]
    }
  })
}

// ## Gaining time

test "a booking moves to another day, and may last all of 31 days" {
  with_server(() => {
    open_booked_station()
    expect windows_on_shift(crash_2) == ["06:00-09:45", "10:15-11:45", "12:15-18:00"]
    next_day = lasting("09:00", "13:00").replace("03-02", "03-03")
    expect chief().patch(pump_test, next_day).status() == 200
    expect windows_on_shift(crash_2) == ["06:00-18:00"]
    expect chief().patch(pump_test, `{"ends_at":"2027-04-03T09:00:00Z"}`).status() == 200
  })
}

test "a course runs long, but not past the end of the shift" {
  with_server(() => {
    open_booked_station()
    course = add_booking("/firefighters/{ada}", "14:00", "16:00", "first aid")
    expect chief().patch(course, ending("18:00")).status() == 200
    expect_no_window(course, with_field(ending("18:01"), "reason", `"exam"`))
    expect all_bookings() == ["09:00-13:00 pump test", "14:00-18:00 first aid"]
  })
}

test "a booking grows up to the next booking or an outage, and no further" {
  with_server(() => {
    open_booked_station()
    _ = add_booking("/vehicles/{crash_1}", "15:00", "16:00", "tires")
    expect_no_window(pump_test, ending("15:01"))
    expect chief().patch(pump_test, ending("15:00")).status() == 200
    expect all_bookings() == ["09:00-15:00 pump test", "15:00-16:00 tires"]

    add_outage(crash_1, "07:00", "08:00")
    expect_no_window(pump_test, lasting("07:59", "10:00"))
    expect chief().patch(pump_test, lasting("08:00", "10:00")).status() == 200
  })
}

test "a booking can't gain time that a flight needs, at either end or by moving away" {
  with_server(() => {
    open_booked_station()
    _ = (add_flight("AB 7", "07:00", 7), add_flight("AB 15", "15:00", 7))
    _ = add_booking("/vehicles/{crash_2}", "06:00", "08:00", "tires")
    _ = add_booking("/vehicles/{reserve}", "14:00", "16:00", "tires")
    for (from, until) in [("07:14", "14:45"), ("07:15", "14:46"), ("15:00", "15:01")] {
      expect_no_window(pump_test, lasting(from, until))
    }

    expect chief().patch(pump_test, lasting("07:15", "14:45")).status() == 200
    expect short_flights().is_empty()
  })
}

test "a booking that has become unsafe may gain quiet time, but none of a short flight's" {
  with_server(() => {
    open_booked_station()
    add_outage(crash_2, "08:00", "09:50")
    expect chief().patch(pump_test, lasting("08:00", "14:00")).status() == 200
    expect chief().patch(pump_test, ending("10:00")).status() == 200
    expect short_flights() == ["AB 10"]
    expect_no_window(pump_test, ending("10:01"))
    expect_no_window(pump_test, lasting("09:49", "10:01"))

    // This gives up all the time in which the flight was short.
    expect chief().patch(pump_test, lasting(each("09:50", "10:05"), "11:00")).status() == 200
    expect short_flights().is_empty()
  })
}

// ## Cutting a booking short

test "a truck that's wanted back early covers the next flight" {
  with_server(() => {
    open_booked_station()
    _ = created(post_outage(chief(), crash_2, "08:00"))
    expect reported("/shortfalls", "shortfalls.0.missing") == List.filled(2, amounts(1, 0, 0))
    short_before = reported("/shortfalls", "shortfalls")

    expect chief().patch(pump_test, ending("11:00")).status() == 200
    expect short_flights() == ["AB 10"]
    expect reported("/coverage", "shortfalls") == [short_before[0], "[]"]
    expect reported("/coverage", "lowest")[1] == amounts(2, 21_000, 1400)
    expect chief().patch(pump_test, `{"reason":"new pump"}`).status() == 200
    expect all_bookings() == ["09:00-11:00 new pump"]
  })
}

test "a booking is cut short at either end, though its truck has broken or its shift has gone" {
  with_server(() => {
    open_booked_station()
    course = add_booking("/firefighters/{ada}", "09:00", "13:00", "first aid")
    _ = created(post_outage(chief(), crash_1, "08:00"))
    expect chief().delete("/shifts/1").status() == 204
    for path in [pump_test, course] {
      for change in [lasting("09:30", "13:00"), lasting("10:00", "12:00"), `{"reason":"cut"}`] {
        expect chief().patch(path, change).status() == 200
      }
    }

    expect all_bookings() == ["10:00-12:00 cut", "10:00-12:00 cut"]
  })
}

test "a booking from before the limit on years can still be cut short" {
  inserts: Sql = """
    insert into vehicle values (1, 'Crash 1', 6000, 400, array['driver']);
    insert into booking values (1, 1, null, '12027-03-02 09:00Z', '12027-03-02 13:00Z', 'pump test')
    """
  with_old_database(database.Migrations.steps, inserts, () => {
    expect chief().patch(pump_test, `{"ends_at":"+012027-03-02T11:00:00Z"}`).status() == 200
    expect chief().patch(pump_test, `{"ends_at":"+012027-03-02T12:00:00Z"}`).status() == 400
  })
}

// ## Races and failures

test "of a change and another change or booking at once, each safe alone, only one is taken" {
  with_server(() => {
    open_booked_station()
    _ = add_flight("AB 15", "15:00", 7)
    tires = add_booking("/vehicles/{crash_2}", "16:00", "17:00", "tires")
    is_new = each(false, true)
    statuses = simulate(only: [], () => {
      tasks.map_index(2, n => match n {
        0 => chief().patch(pump_test, ending("15:30")).status()
        _ if is_new => book(chief(), "/vehicles/{crash_2}", "14:30", "15:30").status()
        else => chief().patch(tires, lasting("14:30", "15:30")).status()
      })
    })

    expect statuses == [200, 409] or statuses == [409, if is_new { 201 } else { 200 }]
    expect short_flights().is_empty()
  })
}

test "two changes to one booking at once both take effect, unless they'd leave it no time" {
  with_server(() => {
    open_booked_station()
    from = each("10:00", "12:00")
    changes = [starting(from), ending("11:00")]
    statuses = simulate(only: [], () => {
      tasks.map(changes, change => chief().patch(pump_test, change).status())
    })

    outcome = (statuses[0], statuses[1], periods_in(chief().get("/bookings"))[0])
    if from == "10:00" {
      expect outcome is (200, 200, "10:00-11:00")
    } else {
      expect outcome is (200, 400, "12:00-13:00") | (400, 200, "09:00-11:00")
    }
  })
}

test "a booking that's cut short while it's being extended doesn't get that time back unchecked" {
  with_server(() => {
    open_booked_station()
    add_outage(crash_2, "11:00", "13:00")
    statuses = simulate(only: [], () => {
      tasks.map(["14:00", "11:00"], until => chief().patch(pump_test, ending(until)).status())
    })

    expect statuses == [200, 200] or statuses == [409, 200]
    expect all_bookings() == ["09:00-11:00 pump test"]
  })
}

test "a change is saved whole or not at all, whatever fails" {
  with_server(() => {
    open_booked_station()
    change = with_field(lasting("09:30", "13:30"), "reason", `"new pump"`)
    reply = simulate(() => chief().patch(pump_test, change))
    saved = all_bookings()
    expect saved == ["09:30-13:30 new pump"]
      or (reply.end is not :status(200) and saved == ["09:00-13:00 pump test"])
  })
}
