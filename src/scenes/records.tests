// Entering, listing, changing and removing the facts that reports go by.
import tasks
import server/scenarios { Reply }
import ../main { with_server }
import ./helpers/bodies
import ./helpers/replies { created, texts_in }
import ./helpers/requests {
  add_firefighter, add_flight, add_vehicle, chief, flight_body, hire, import_flights, post_outage,
  post_shift, post_vehicle, set_level, windows_on_shift,
}
import ./helpers/stations { open_station_with_one_driver }
import ./helpers/times { at, ending }

with scenarios

// ## Levels

test "the chief sets and replaces a level, and the others only read it" {
  with_server(() => {
    officer = hire("olga", :watch_officer)
    set_level(7, 1, 1, 1)
    set_level(7, 2, 12_100, 726)
    expect officer.put("/levels/7", bodies.level(0, 0, 0)).status() == 403
    expect officer.get("/levels").json_at("items")
      == `[{"category":7,"vehicles":2,"water_liters":12100,"foam_liters":726,`
        + `"standby_minutes_before":15,"standby_minutes_after":15}]`
  })
}

test "a level can't be negative, or have a standby period that misses the flight" {
  with_server(() => {
    expect chief().put("/levels/7", bodies.level(2, -1, 726)).status() == 400
    ends_early = bodies.level(2, 1, 1, minutes_after: 0)
    expect chief().put("/levels/7", ends_early).status() == 400
    expect chief().get("/levels").int_at("items.size") == 0
  })
}

// ## Vehicles and outages

test "the chief adds, changes and removes a vehicle" {
  with_server(() => {
    id = add_vehicle("Crash 1", 6000, 400, ["driver", "turret"])
    expect chief().patch("/vehicles/{id}", `{"water_liters":5000}`).status() == 200
    expect chief().get("/vehicles").json_at("items")
      == `[{"id":1,"call_sign":"Crash 1","water_liters":5000,"foam_liters":400,`
        + `"seats":["driver","turret"]}]`
    expect post_vehicle("Crash 1", 1, 1, ["driver"]).status() == 409
    expect post_vehicle("Crash 2", 1, 1, []).status() == 400
    expect post_vehicle("Crash 2", 1, 1, ["Driver "]).status() == 400
    _ = created(post_outage(chief(), id, "08:00"))
    expect chief().delete("/vehicles/{id}").status() == 204
    expect chief().get("/outages").int_at("items.size") == 0
  })
}

test "of two vehicles added at once, only one gets the fleet's last place" {
  with_server(() => {
    for n in 0..19 { _ = add_vehicle("Crash {n}", 1, 1, ["driver"]) }
    statuses = tasks.map_index(2, n => post_vehicle("Spare {n}", 1, 1, ["driver"]).status())
    expect statuses.sorted() == [201, 409]
  })
}

test "a mechanic opens an outage, and ends it later" {
  with_server(() => {
    (mechanic, vehicle) = (hire("mo", :mechanic), add_vehicle("Crash 1", 1, 1, ["driver"]))
    expect post_outage(hire("olga", :watch_officer), vehicle, "08:00").status() == 403
    expect post_outage(mechanic, 99, "08:00").status() == 404
    id = created(post_outage(mechanic, vehicle, "08:00"))
    expect mechanic.get("/outages?from={at("12:00")}").int_at("items.size") == 1

    expect mechanic.patch("/outages/{id}", ending("08:00")).status() == 400
    expect mechanic.patch("/outages/{id}", ending("12:00")).status() == 200
    expect mechanic.get("/outages").text_at("items.0.ends_at") == at("12:00")
    expect mechanic.get("/outages?from={at("12:00")}").int_at("items.size") == 0
    expect mechanic.delete("/outages/{id}").status() == 204
  })
}

// ## Firefighters and shifts

test "a watch officer records what a firefighter can operate" {
  with_server(() => {
    (officer, mechanic) = (hire("olga", :watch_officer), hire("mo", :mechanic))
    id = add_firefighter("Ann", ["turret"])
    trained = `{"qualifications":["driver","turret"]}`
    expect mechanic.patch("/firefighters/{id}", trained).status() == 403
    expect officer.patch("/firefighters/{id}", trained).status() == 200
    expect mechanic.get("/firefighters").json_at("items")
      == `[{"id":1,"name":"Ann","qualifications":["driver","turret"]}]`
    expect officer.delete("/firefighters/{id}").status() == 204
    expect post_shift(officer, id, "08:00", "12:00").status() == 404
  })
}

fn expect_overlap(reply: Reply) {
  expect reply.status() == 409 and reply.text_at("error").contains("overlaps another shift")
}

test "a firefighter's shifts may meet, but not overlap" {
  with_server(() => {
    officer = hire("olga", :watch_officer)
    (ann, bo) = (add_firefighter("Ann", []), add_firefighter("Bo", []))
    morning = created(post_shift(officer, ann, "08:00", "12:00"))
    _ = created(post_shift(officer, bo, "08:00", "12:00"))
    expect_overlap(post_shift(officer, ann, "11:59", "16:00"))
    expect post_shift(officer, ann, "16:00", "12:00").status() == 400
    afternoon = created(post_shift(officer, ann, "12:00", "16:00"))
    expect officer.get("/shifts?from={at("12:00")}").int_at("items.size") == 1

    expect_overlap(officer.patch("/shifts/{morning}", ending("13:00")))
    expect officer.delete("/shifts/{afternoon}").status() == 204
    expect officer.patch("/shifts/{morning}", ending("13:00")).text_at("ends_at") == at("13:00")
  })
}

// ## Flights

test "a scheduler enters a flight, delays it and cancels it" {
  with_server(() => {
    scheduler = hire("sam", :scheduler)
    flight = flight_body("AB 1", "10:00", 7)
    expect scheduler.post("/flights", flight).text_at("code") == "no_level"
    set_level(7, 2, 12_100, 726)
    expect hire("mo", :mechanic).post("/flights", flight).status() == 403
    id = created(scheduler.post("/flights", flight))
    expect scheduler.post("/flights", flight).status() == 409

    expect scheduler.patch("/flights/{id}", `{"category":8}`).text_at("code") == "no_level"
    delay = `{"scheduled_at":"2027-03-02T12:30:00+02:00"}`
    expect scheduler.patch("/flights/{id}", delay).text_at("scheduled_at") == at("10:30")
    expect scheduler.get("/flights?from={at("10:30")}").int_at("items.size") == 1
    expect scheduler.delete("/flights/{id}").status() == 204
    expect scheduler.get("/flights").int_at("items.size") == 0
  })
}

test "an import saves all of its flights or none, and updates those that are there" {
  with_server(() => {
    for category in [5, 7] { set_level(category, 1, 1, 1) }
    _ = add_flight("AB 1", "10:00", 5)
    (larger, other) = (flight_body("AB 1", "10:00", 7), flight_body("AB 2", "11:00", 5))
    expect import_flights([other, flight_body("AB 3", "12:00", 9)]).text_at("code") == "no_level"
    expect import_flights([other, other]).text_at("code") == "listed_twice"
    expect chief().get("/flights").int_at("items.size") == 1

    expect import_flights([larger, other]).int_at("saved") == 2
    flights = chief().get("/flights")
    expect flights.int_at("items.size") == 2 and flights.int_at("items.0.category") == 7
  })
}

test "an import never moves a flight" {
  with_server(() => {
    open_station_with_one_driver()
    _ = add_flight("AB 1", "10:00", 1)
    expect import_flights([flight_body("AB 1", "11:00", 1)]).int_at("saved") == 1

    flights = chief().get("/flights")
    expect texts_in(flights, "number") == ["AB 1", "AB 1"]
    expect texts_in(flights, "scheduled_at") == [at("10:00"), at("11:00")]
    expect windows_on_shift(1) == ["06:00-09:45", "10:15-10:45", "11:15-18:00"]
  })
}

test "flights at the same time are paged in the order that they were added" {
  with_server(() => {
    open_station_with_one_driver()
    _ = (add_flight("C", "11:00", 1), add_flight("B", "10:00", 1), add_flight("A", "10:00", 1))
    var page = chief().get("/flights?limit=1")
    for number in ["B", "A"] {
      expect texts_in(page, "number") == [number]
      page = chief().get("/flights?limit=1&after={page.text_at("next")}")
    }

    expect texts_in(page, "number") == ["C"] and not page.body.contains(`"next"`)
  })
}
