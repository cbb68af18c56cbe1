// What /assignments, /coverage and /shortfalls say.
import server/scenarios
import ../main { with_server }
import ./helpers/bodies
import ./helpers/replies { created, periods_in }
import ./helpers/requests {
  add_firefighter, add_flight, add_vehicle, chief, crews_of_the_day, hire, post_outage, post_shift,
  reported, set_level, short_flights,
}
import ./helpers/stations { open_station, open_station_with_one_driver }
import ./helpers/times { at, span }

with scenarios

// ## Assignments

test "crews follow the shifts and the outages" {
  with_server(() => {
    open_station()
    _ = created(post_outage(chief(), 1, "12:00"))
    reply = hire("mo", :mechanic).get("/assignments?{span("05:00", "19:00")}")
    expect periods_in(reply) == ["05:00-06:00", "06:00-12:00", "12:00-18:00", "18:00-19:00"]
    expect reply.int_at("items.0.crews.size") == 0 and reply.int_at("items.1.crews.size") == 3
    expect reply.json_at("items.2.crews")
      == `[{"vehicle_id":2,"firefighter_ids":[1]},{"vehicle_id":3,"firefighter_ids":[2]}]`
    expect reply.json_at("items.2.protection")
      == `{"vehicles":2,"water_liters":12000,"foam_liters":800}`
  })
}

test "changing trucks takes no time" {
  with_server(() => {
    open_station_with_one_driver()
    _ = (add_flight("Foam", "10:00", 1), add_flight("Water", "10:30", 2))
    expect reported("/coverage", "is_covered") == ["true", "true"]
    expect crews_of_the_day() == ["06:00-09:45 2:A", "09:45-10:15 1:A", "10:15-18:00 2:A"]
  })
}

// ## Coverage

test "an outage leaves the larger aircraft short, and the report says when and by how much" {
  with_server(() => {
    open_station()
    _ = (add_flight("Small", "10:00", 7), add_flight("Large", "10:05", 9))
    expect short_flights().is_empty()
    _ = created(post_outage(chief(), 1, "10:10"))
    expect short_flights() == ["Large"]

    // The shortfall is after the minute that's asked about, but in the same standby period.
    reply = chief().get("/coverage?{span("09:50", "09:51")}")
    expect reply.json_at("items.0.is_covered") == "true"
    expect reply.json_at("items.1.is_covered") == "false"
    expect reply.json_at("items.1.lowest")
      == `{"vehicles":2,"water_liters":12000,"foam_liters":800}`
    expect periods_in(reply, "items.1.shortfalls") == ["10:10-10:20"]
    expect reply.json_at("items.1.shortfalls.0.missing")
      == `{"vehicles":1,"water_liters":6000,"foam_liters":400}`
  })
}

test "a flight is short if its standby period outlasts the shift, at either end" {
  with_server(() => {
    open_station()
    for clock in ["06:14", "06:15", "17:45", "17:46"] { _ = add_flight(clock, clock, 7) }
    expect short_flights() == ["06:14", "17:46"]
  })
}

test "a change of level, qualification or tank shows in the next report" {
  with_server(() => {
    open_station()
    _ = add_flight("AB 1", "10:00", 9)
    set_level(9, 3, 18_001, 1200)
    expect short_flights() == ["AB 1"]
    expect chief().patch("/vehicles/1", `{"water_liters":6001}`).status() == 200
    expect short_flights().is_empty()
    expect chief().patch("/firefighters/1", `{"qualifications":["turret"]}`).status() == 200
    expect short_flights() == ["AB 1"]
  })
}

test "a standby period may have unequal sides" {
  with_server(() => {
    open_station()
    early = bodies.level(1, 1, 1, minutes_before: 240)
    expect chief().put("/levels/1", early).status() == 200
    _ = add_flight("AB 1", "09:00", 1)
    for minute in [span("05:00", "05:01"), span("09:14", "09:15")] {
      reply = chief().get("/coverage?{minute}")
      expect reply.text_at("items.0.standby.ends_at") == at("09:15")
      expect periods_in(reply, "items.0.shortfalls") == ["05:00-06:00"]
    }
  })
}

test "an outage with no end still counts a year later" {
  with_server(() => {
    open_station()
    _ = add_flight("AB 1", "10:00", 9)
    outage = `{"starts_at":"2026-03-02T00:00:00Z","reason":"waiting for parts"}`
    _ = created(chief().post("/vehicles/1/outages", outage))
    expect short_flights() == ["AB 1"]
  })
}

test "a flight is short if a much later one takes its crew, however little is asked about" {
  with_server(() => {
    _ = (add_vehicle("Foam", 1, 9, ["driver"]), add_vehicle("Water", 9, 1, ["driver"]))
    _ = created(post_shift(chief(), add_firefighter("Ann", ["driver"]), "00:00", "23:00"))
    lingering = bodies.level(1, 1, 9, minutes_after: 240)
    early = bodies.level(1, 9, 1, minutes_before: 240)
    expect chief().put("/levels/1", lingering).status() == 200
    expect chief().put("/levels/2", early).status() == 200
    _ = (add_flight("Needs foam", "06:00", 1), add_flight("Needs water", "13:30", 2))

    reply = chief().get("/coverage?{span("05:45", "05:46")}")
    expect reply.int_at("items.size") == 1
    expect periods_in(reply, "items.0.shortfalls") == ["09:30-10:00"]
  })
}

// ## The periods that can be asked about

test "a report is for up to 31 days, in any year" {
  with_server(() => {
    open_station()
    for (query, status) in [
      ("from=2027-03-01T00:00:00Z&until=2027-04-01T00:00:00Z", 200),
      ("from=2027-03-01T00:00:00Z&until=2027-04-01T00:00:01Z", 400),
      ("from=2027-03-01T00:00:00Z&until=2027-03-01T00:00:00Z", 400),
      ("from=2027-03-01T00:00:00Z", 400),
      ("from=0000-01-01T00:00:00Z&until=0000-01-02T00:00:00Z", 200),
      ("from=9999-12-31T00:00:00Z&until=9999-12-31T23:59:59Z", 200),
    ] {
      expect (query, chief().get("/assignments?{query}").status()) == (query, status)
    }
  })
}

test "a flight at the last minute of the calendar is reported like any other" {
  with_server(() => {
    open_station()
    late = `{"number":"AB 1","scheduled_at":"9999-12-31T23:59:00Z","category":7}`
    _ = created(chief().post("/flights", late))
    reply = chief().get("/shortfalls?from=9999-12-31T23:00:00Z&until=9999-12-31T23:59:00Z")
    expect reply.int_at("items.size") == 1
    expect reply.text_at("items.0.standby.ends_at") == "+010000-01-01T00:14:00.000Z"
  })
}

test "a report on the last moment that can be stored is refused" {
  with_server(() => {
    prompt = bodies.level(1, 1, 1, minutes_before: 0)
    expect chief().put("/levels/1", prompt).status() == 200
    last = `{"number":"AB 1","scheduled_at":"+020237-04-25T10:45:03.423488Z","category":1}`
    _ = created(chief().post("/flights", last))
    asked = "from=%2B020237-04-25T10:00:00Z&until=%2B020237-04-25T10:45:00Z"
    expect chief().get("/coverage?{asked}").status() == 400
  })
}

test "a report has the whole standby period in the years 0 to 9999, and is refused in others" (
  moments: List<Moment>,
) {
  with_server(() => {
    set_level(1, 1, 1, 1)
    (first, end) = (Moment.from_seconds(-62_167_219_200), Moment.from_seconds(253_402_300_800))
    for moment in moments + [first - 1us, first, end - 1us, end] {
      path = "/coverage?from={moment}&until={moment + 1us}".replace("+", "%2B")

      // Any other year is written with a sign.
      if "{moment}".bytes[0] is '+' | '-' {
        expect chief().get(path).status() == 400
        continue
      }

      id = created(chief().post("/flights", bodies.flight("AB 1", moment, 1)))
      reply = chief().get(path)
      expect reply.text_at("items.0.standby.starts_at") == "{moment - 15m}"
      expect reply.text_at("items.0.standby.ends_at") == "{moment + 15m}"
      expect chief().delete("/flights/{id}").status() == 204
    }
  })
}
